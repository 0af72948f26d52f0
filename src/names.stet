// Numbers the names that people typed, so that "Lion" and "lion" are one species.
import unicode

pub type Names {
  // Of the ways a name was spelled, this has the one that sorts first, whatever the rows' order.
  pub readonly spellings: List<Text> = [],
  by_key: Map<Text, Size> = Map(),
}

pub fn Names.new() -> Names { Names {} }

pub fn Names.find(self, name: Str) -> Size? { @by_key.get(unicode.name_key(name)) }

// Returns the name's position in `spellings`, and adds it if it's new.
pub fn Names.add(edit self, name: Str) -> Size {
  index = @by_key.get_or_insert(unicode.name_key(name), @spellings.size)
  if index == @spellings.size {
    @spellings.push(name)
  } else if name < @spellings[index] {
    @spellings[index] = name
  }

  index
}

test "case doesn't make a new name" {
  var names = Names()
  expect [names.add("élan"), names.add("Lion"), names.add("Élan")] == [0, 1, 0]
  expect names.spellings == ["Élan", "Lion"]
  expect names.find("LION") == 1
  expect names.find("Lioness") is none
}
