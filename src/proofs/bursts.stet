// Why looking at the picture before is enough to tell where a burst begins.
part of bursts

spec fn is_in_order(a: Picture, b: Picture) -> Bool {
  (a.species, a.camera, a.time) <= (b.species, b.camera, b.time)
}

// `previous` and `next` are neighbors when the pictures are in order.
proof fn bursts_grow(previous: Picture, next: Picture, pictures: [Picture], gap: Size) {
  require pictures.has(previous), is_in_order(previous, next)
  require every picture in pictures { is_in_order(picture, previous) or is_in_order(next, picture) }
  claim every earlier: Picture {
    if is_in_order(earlier, previous) {
      are_one_burst(earlier, next, pictures, gap)
        == (is_same_burst(previous, next, gap) and are_one_burst(earlier, previous, pictures, gap))
    }
  }

  // After a long pause, no picture covers the moment at which the previous one's gap ran out.
  prove if is_same_subject(previous, next) and previous.time + gap < next.time {
    not is_going_on(next, previous.time + gap, pictures, gap)
  }
}
