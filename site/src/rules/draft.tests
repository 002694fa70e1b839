import ./almanac { good_hedges, over_the_fence }
import ./street { Edge }

test "the streets that were set aside come round in turn, the latest first" {
  summer = over_the_fence
  first = Draft(summer, "", []).put(Held { piece: :house(:pickler) }, :lot(0))
  second = first.showing(summer.answer).remove(:lot(3))
  third = second.showing(summer.answer).remove(:lot(4))
  var draft = copy third
  for expected in [second, first, third, second] {
    draft = draft.switched()
    expect draft.street == expected.street
  }
}

test "a street is yours whatever order its hedges were planted in" {
  summer = good_hedges
  edges: List<Spot> = [:edge(Edge(3, 4)), :edge(Edge(3, 8))]
  var draft = Draft(summer, "", [])
  for edge in each(edges, edges.reversed()) {
    expect not draft.showing(summer.answer).is_players()
    draft = draft.put(Held { piece: :hedge }, edge)
  }

  expect draft.showing(summer.answer).is_players()
}
