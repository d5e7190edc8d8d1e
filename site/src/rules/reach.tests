test "each item gets its fewest links from any start" {
  links = [(0, 1), (1, 2), (2, 3), (0, 2), (5, 4), (6, 0)]
  found = distances(7, i => i == 0 or i == 5, (from, to) => links.has((from, to)))
  expect found == [0, 1, 1, 2, 1, 0, none]
}

test "a ring with no start in it isn't reached" {
  expect distances(3, _ => false, (_, _) => true) == [none, none, none]
}

expect distances(0, _ => true, (_, _) => true).is_empty()
