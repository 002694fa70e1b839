import ./sample_streets { random_street }

test "a sketch says what's on each lot and between them" {
  street = street_of("G|U#z\n- + -\n.|P|*\n==+==\n~|F|.")
  expect street.grid == Grid { columns: 3, rows: 3, lane_row: 2 }
  expect street.homes() == [0, 1, 4, 7]
  expect street.lots[2] == :plot(:zucchini) and street.lots[6] == :pond
  expect street.boundary(Edge(0, 1)) == :fence and street.boundary(Edge(2, 1)) == :hedge
  expect street.boundary(Edge(1, 4)) == :gate and street.boundary(Edge(4, 7)) == :gate
  expect street.boundary(Edge(3, 6)) == :lane and street.boundary(Edge(6, 7)) == :fence
}

test "each letter still means what it does in people's saves" {
  street = street_of("G|F|P|B|S|K\n===========\nU|z|t|c|p|*")
  expect street.lots == [
    :house(:gardener), :house(:family), :house(:pickler), :house(:baker), :house(:sauce_maker),
    :house(:goat_keeper), :house(:grump), :plot(:zucchini), :plot(:tomato), :plot(:cucumber),
    :plot(:pumpkin), :tree,
  ]
}

test "any street reads back from its sketch" (seed: u32) {
  street = random_street(seed)
  expect parse(write(street)) == street
}

test "what isn't a street is refused" {
  no_lane = "G|U\n- -\n.|."
  hedge_on_lane = "G|U\n#==\n.|."
  too_wide = ".|.|.|.|.|.|.\n=============\n.|.|.|.|.|.|."
  expect parse(each("", "===", "G|X\n===\n.|.", "G|U\n===\n.", no_lane, hedge_on_lane, too_wide))
    is none
}

test "a damaged sketch never causes a panic" (seed: u32, at: u8, byte: u8) {
  var bytes = write(random_street(seed)).into_bytes()
  bytes[Int(at) % bytes.size] = byte
  _ = parse(bytes.utf8_lossy())
}
