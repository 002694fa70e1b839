// Finding room for a message among the things that it mustn't cover.

// A strip across the window, in pixels from its top. `bottom` is the first row that's below it.
pub data Band { top: Int, bottom: Int }

// Where the top of a message goes, or none if there's no room for it above `floor`.
pub fn lowest_gap(height: Size, floor: Int, taken: [Band]) -> Int? {
  claim if result is some(top) { has_room(top, height, floor, taken) }

  // It gives up only if there's no room anywhere, and otherwise goes as low as it can.
  claim every other: Int {
    if has_room(other, height, floor, taken) { result is some(top) and top >= other }
  }

  // No row of pixels has both the message and something that it mustn't cover.
  claim if result is some(top) {
    every row in top..top + height {
      every band in taken { not (band.top <= row < band.bottom) }
    }
  }

  for top in reverse 0..=floor - height {
    if taken.all(band => top + height <= band.top or band.bottom <= top) { return top }
  }

  none
}

spec fn has_room(top: Int, height: Int, floor: Int, taken: [Band]) -> Bool {
  0 <= top
    and top + height <= floor
    and not any band in taken { band.top < top + height and top < band.bottom }
}
