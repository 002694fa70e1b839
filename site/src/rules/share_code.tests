import ./almanac { summers }

test "each summer's answer reads back from its code" {
  summer = summers[each(0..summers.size)]
  expect parse(write(summer, summer.answer)) == some((summer, summer.answer))
}

test "a code is refused if it's cut short, or its street is from another summer" {
  whole = write(summers[0], summers[0].answer)
  expect parse(whole.first_bytes(20)) is none
    and parse(write(summers[0], summers[2].answer)) is none
  expect parse(each("", "fence", "fence.", "fence.!")) is none
}
