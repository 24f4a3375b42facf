import ./parser

fn size_of_a(source: Str, side: Side = :response) -> Count? {
  Sizes(parser.parse(source).types, side).of(:named("A"))
}

test "a size counts required fields and items" {
  expect size_of_a(`type A = { a: int, b?: int, c: list of int, d: list(2..) of { e: int } }`) == 8
}

test "a request doesn't count what the server sets" {
  source = `type A = { server id: int, name: text }`
  expect size_of_a(source, :response) == 3 and size_of_a(source, :request) == 2
}

test "a loop can end at an optional field, an empty list or another alternative" {
  expect size_of_a(`type A = { next?: A }`) == 1
  expect size_of_a(`type A = list of A`) == 1
  expect size_of_a(`variant A { again: A, far: B } variant B { back: A, end: int }`) == 3
}

test "a way out that's found later wins if it's shorter" {
  expect size_of_a(`variant A { a: list(9..) of int, b: B } type B = C type C = int`) == 2
}

test "a type with no way out has no size" {
  expect size_of_a(
    each(
      `type A = A`,
      `type A = { a: A }`,
      `type A = list(1..) of A`,
      `variant A { a: A, b: B } type B = { a: A }`,
    )
  ) is none
}

test "a huge size is still finite" {
  expect size_of_a("type A = list(9999999999..) of list(9999999999..) of int") == too_large
}
