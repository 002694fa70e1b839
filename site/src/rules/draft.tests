import ./almanac { summers }

test "the streets that were set aside come round in turn, the latest first" {
  summer = summers[0]
  first = Draft(summer, "", []).put(Held { piece: :house(:pickler) }, :lot(0))
  second = first.showing(summer.answer).remove(:lot(3))
  third = second.showing(summer.answer).remove(:lot(4))
  var draft = copy third
  for expected in [second, first, third, second] {
    draft = draft.switched()
    expect draft.street == expected.street
  }
}
