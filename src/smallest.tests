import ./parser
import ./types { Side }

fn smallest_a(source: Str, side: Side = :response) -> Text {
  smallest(Sizes(parser.parse(source).types, side), :named("A"), 10).json()
}

test "it has only what's required" {
  expect smallest_a(`type A = { a: int(5..), b?: int, c: list of A, d: list(2..) of bool }`)
    == `{"a":5,"c":[],"d":[true,true]}`
}

test "a request leaves out what the server sets, at every level" {
  source = `type A = { server id: int, bs: list(1..) of B } variant B { b: { server id: int } }`
  expect smallest_a(source, :response) == `{"id":1,"bs":[{"b":{"id":1}}]}`
  expect smallest_a(source, :request) == `{"bs":[{"b":{}}]}`
}

test "the way out is the shortest, and not the first or the shallowest" {
  source = `variant A { again: A, wide: list(3..) of int, deep: B } variant B { back: A, end }`
  expect smallest_a(source) == `{"deep":"end"}`
}

test "each side has its own way out" {
  source = `variant A { a: { n: int }, b: { server ns: list(2..) of int } }`
  expect smallest_a(source, :response) == `{"a":{"n":1}}`
  expect smallest_a(source, :request) == `{"b":{}}`
}

test "a tie goes to the first alternative" { expect smallest_a(`variant A { b, a }`) == `"b"` }

test "a value that can't be written is refused" {
  expect smallest_a("type A = list(99999999..) of list(99999999..) of int") fails :too_many_values
  expect smallest_a("type A = {"list(1..) of ".repeat(9)} int") fails :too_deep
}

test "what can be null is, even if its other values are no larger" {
  expect smallest_a(`type A = { a: nullable int, b: list(2..) of B } type B = nullable A`)
    == `{"a":null,"b":[null,null]}`
}
