// Numbers the names that people typed, so that "Lion" and "lion" are one species.
import unicode

// Two names have the same key if they differ only in case, in the spacing around their words, or in
// characters that can't be seen.
pub fn key_of(name: Str) -> Text {
  var visible = ""
  for char in name.chars {
    if not unicode.is_default_ignorable(char) { visible.push_char(char) }
  }

  unicode.name_key(unicode.words(visible).join(" "))
}

pub type Names {
  // Of the ways a name was spelled, this has the one that sorts first, whatever the rows' order.
  pub readonly spellings: List<Text> = [],
  by_key: Map<Text, Size> = Map(),
}
  claim every key, index in @by_key { @spellings.get(index) is some(name) and key_of(name) == key }
  // Each spelling leads back to its own position, so no name is listed twice.
  claim every index, name in @spellings { @by_key.get(key_of(name)) == index }

pub fn Names.new() -> Names { Names {} }

pub fn Names.find(self, name: Str) -> Size? { @by_key.get(key_of(name)) }

// Returns the name's position in `spellings`, and adds it if it's new.
pub fn Names.add(edit self, name: Str) -> Size {
  claim @find(name) == result and result < @spellings.size
  claim @spellings.size == max((old @spellings).size, result + 1)
    and result <= (old @spellings).size

  // A name keeps its position, however many are added.
  claim every key, index in old @by_key { @by_key.get(key) == index }

  index = @by_key.get_or_insert(key_of(name), @spellings.size)
  if index == @spellings.size {
    @spellings.push(name)
  } else if name < @spellings[index] {
    @spellings[index] = name
  }

  index
}

test "case doesn't make a new name" {
  var names = Names()
  expect [names.add("élan"), names.add("Lion"), names.add("Élan")] == [0, 1, 0]
  expect names.spellings == ["Élan", "Lion"]
  expect names.find("LION") == 1
  expect names.find("Lioness") is none
}
