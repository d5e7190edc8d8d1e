const sample = """
  aa.*
  .b..
  .b.c
  --^-
  """

test "a plan gives the ground and the cars" {
  lot = parse(sample) else panic("the sample is well formed")
  expect lot.ground == Ground { width: 4, height: 3, lampposts: [Square(3, 0)], exit: Square(2, 2) }
  expect lot.cars == [
    Car { first: Square(0, 0), length: 2, is_vertical: false },
    Car { first: Square(1, 1), length: 2, is_vertical: true },
    Car { first: Square(3, 2), length: 1, is_vertical: false },
  ]
  expect write(lot) == sample
}

test "a bent, broken or overlong car is refused" {
  expect parse(each("aa\na.\n^-", "a.a\n^--", "aaaa\n^---")) is none
}

test "a plan needs even rows and a gate" {
  expect parse(each("", "^", "..\n--", "...\n^-")) is none
}

test "an unknown mark is refused, in a row or in the fence" {
  expect parse(each("A..\n.a.\n-^-", "...\n.a.\n-^x")) is none
  expect parse("...\n.a.\n-^-")?.cars.size == 1
}
