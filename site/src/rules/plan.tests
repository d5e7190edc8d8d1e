const sample = """
  aa.*
  .b..
  .b.c
  --^-
  """

test "a plan gives the ground and the cars" {
  lot = parse(sample) else panic("the sample is well formed")
  expect lot.ground == Ground { width: 4, height: 3, lampposts: [Square(3, 0)], exit: Square(2, 2) }
  expect lot.cars == [
    Car { first: Square(0, 0), length: 2, is_vertical: false },
    Car { first: Square(1, 1), length: 2, is_vertical: true },
    Car { first: Square(3, 2), length: 1, is_vertical: false },
  ]
  expect write(lot) == sample
}

test "a bent, broken or overlong car is refused" {
  expect parse(each("aa\na.\n^-", "a.a\n^--", "aaaa\n^---")) is none
}

test "a plan needs even rows and a gate" {
  expect parse(each("", "^", "..\n--", "...\n^-")) is none
}

test "an unknown mark is refused, in a row or in the fence" {
  expect parse(each("A..\n.a.\n-^-", "...\n.a.\n-^x")) is none
  expect parse("...\n.a.\n-^-")?.cars.size == 1
}

// Writing a lot gives its cars new letters, so plans are compared with one letter for them all.
fn with_cars_alike(plan: Str) -> List<u8> {
  plan.bytes.map(mark => if mark is 'a'..='z' { 'a' } else { mark })
}

test "whatever is typed anywhere in a plan, it's refused or the lot has every mark" (drawn: Char) {
  slips = List.filled_by(128, code => Char(u8(code))) + [drawn]
  for slip in slips.map(mark => "{mark}") {
    for at in 0..=sample.size - slip.size {
      plan = "{sample[..at]}{slip}{sample[at + slip.size..]}"
      lot = parse(plan) else continue
      expect with_cars_alike(write(lot)) == with_cars_alike(plan)
    }
  }
}
