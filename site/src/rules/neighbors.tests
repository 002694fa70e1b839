import ./sample_streets { random_street }
import ./sketch { street_of }

test "a fence or a gate joins two homes, and a hedge or the lane parts them" {
  street = street_of("G|U+P#F\n====+==\nB|.|S|K")
  expect neighbors_of(street, 0) == [1]
  expect neighbors_of(street, 2) == [1, 6]
  expect neighbors_of(street, 3) == [] and neighbors_of(street, 4) == []
  expect neighbors_of(street, 5) == []
}

test "gates lead across lawns and plots, with one fence to spare" {
  street = street_of("G+.|z+P|.|F\n===========\n.|.|.|.|.|.")
  expect neighbors_of(street, 3) == [0]
  expect route_between(links(street), 3, 0) == [3, 2, 1, 0]
}

test "nobody walks through a tree, a pond or a house" {
  expect neighbors_of(street_of("G+*+P\n=====\n.|.|."), 0) == []
  expect neighbors_of(street_of("G+~+P\n=====\n.|.|."), 0) == []
  expect neighbors_of(street_of("G+U+P\n=====\n.|.|."), 0) == [1]
}

test "the long way round can save the fence for later" {
  expect route_between(links(street_of("G|.|P\n+=+==\n.+.|.")), 0, 2) == [0, 3, 4, 1, 2]
}

// The fewest fences between a home and each lot, found by going over every edge again and again.
fn fences_from(street: Street, home: Int) -> List<Int> {
  var fences = List.filled(street.lots.size, 99)
  fences[home] = 0
  for _ in street.lots {
    for edge in street.grid.edges() {
      cost = match street.boundary(edge) {
        :gate => 0
        :fence => 1
        else => 99
      }

      for (from, to) in [(edge.low, edge.high), (edge.high, edge.low)] {
        if from == home or street.lots[from] is :lawn | :plot(_) {
          fences[to] = min(fences[to], fences[from] + cost)
        }
      }
    }
  }

  fences
}

test "homes adjoin, both ways, just when at most one fence is between them" (seed: u32) {
  street = random_street(seed)
  for home in street.homes() {
    fences = fences_from(street, home)
    found = neighbors_of(street, home)
    expect found == street.homes().filter(other => other != home and fences[other] <= 1)
    expect found.all(other => neighbors_of(street, other).has(home))
  }
}
