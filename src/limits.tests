import tasks
import ./examples { example, recipes_for }
import ./pages { pages_of }
import ./parser
import ./reference { Reference }

const over_values = "is too large: the limit is 100,000 JSON values"
const over_text = "is too large: the limit is 1,000,000 code points"

// A run that takes long or fills memory is stopped, which fails the test.
fn problems_in(source: Str) -> Text {
  tasks.isolated(limits: tasks.Limits { cpu: :total(10s), memory: 1 << 28 }, () => {
    _ = pages_of(Reference(source)) catch invalid { return invalid.lines(source).join("\n") }
    ""
  })
}

test "an example may reach either limit" {
  shape = each("list(99999..) of int", "text(1000000..)", "list(1000..) of text(1000..1000)")
  expect problems_in("type A = {shape}") == ""
}

test "an example with too many values is refused" {
  expect problems_in("type A = list({each("100000", "100000000000")}..) of int")
    == "1:6: an example for A {over_values}"
}

test "field names count as text" {
  expect problems_in(`type A = list(1000..) of { a: text(1000..1000) }`)
    == "1:6: an example for A {over_text}"
}

test "types that each hold two of the next are refused" {
  types = List.filled_by(40, n => "type T{n} = \{ a: T{n + 1}, b: T{n + 1} }\n").join("")
  expect problems_in("{types}type T40 = int") == "1:6: an example for T0 {over_values}"
}

test "a text that has to be too long is refused, even where no example has it" {
  text = "text({each("1000001", "100000000000")}..)"
  expect problems_in("type A = {text}") == "1:10: a text in A {over_text}"
  expect problems_in("type A = list(..0) of {text}") == "1:23: a text in A {over_text}"
  expect problems_in("type A = int operation b GET \"/\" \{ query q?: {text} }")
    == "1:46: a text in b {over_text}"
}

// Each declares Many, which holds thousands of the type Part.
fn ways_to_multiply() -> List<Text> {
  fields = List.filled_by(10_000, n => "f{n}@: Part").join(" ")
  doubling = List.filled_by(15, n => "type D{n} = \{ a: D{n + 1}, b: D{n + 1} }").join(" ")
  [
    "type Many = list(30000..) of Part",
    "type Many = list of list of list(30000..) of Part",
    "type Many = \{ {fields.replace("@", "")} }",
    "type Many = \{ {fields.replace("@", "?")} }",
    "type Many = D0 {doubling} type D15 = Part",
    "variant Many \{ few, many: D0 } {doubling} type D15 = Part",
  ]
}

test "parts that are each within the limits don't fill memory together" {
  set_time_limit(120s)
  long = "x".repeat(50_000)
  part = each("list(90000..) of int", "text(900000..)", "\"{long}\"", "\{ {long}: int }")
  expect problems_in("{each(ways_to_multiply())} type Part = {part}")
    .contains("an example for Many is too large")
}

test "long texts don't fill memory as they're read" {
  fields = List.filled_by(5000, n => "f{n}: text(1000000..)").join(" ")
  expect problems_in("type A = \{ {fields} }") == "1:6: an example for A {over_text}"
}

fn problems_with_parameter(line: Str) -> Text {
  problems_in("operation a GET \"/\" \{ {line} } variant V \{ longer_name, b }")
}

test "a parameter's example is its value alone" {
  start = "query q{each("", "?")}:"
  expect problems_with_parameter("{start} {each("list(99999..) of int", "text(1000000..)")}") == ""
  expect problems_with_parameter("{start} list(100000..) of int")
    == "1:11: an example for a {over_values}"
  expect problems_with_parameter("{start} list(2..) of text(500001..)")
    == "1:11: an example for a {over_text}"
}

// The smallest list has 1,000,010 code points, and the fuller one, with a b, has 1,000,000.
test "an optional parameter's smallest value doesn't count, since no command has it" {
  expect problems_with_parameter("query q?: list(90910..) of V") == ""
  expect problems_with_parameter("query q: list(90910..) of V")
    == "1:11: an example for a {over_text}"
}

// Filling in A takes V's alternative b, which adds no value, so the page shows one with c instead.
test "a fuller value that's dropped for another doesn't count" {
  expect problems_in(`
    type A = { t: text(600000..), v: V }
    variant V { a: int, b: Long, c: list(1..) of int }
    type Long = text(600000..)
    `)
    == ""
}

test "what lies deep is left out if it's too large to add, and doesn't fill memory" {
  types = List.filled_by(100, n => "type T{n} = \{ a?: Part, b: T{n + 1} }").join(" ")
  deep = "type A = {"list(1..) of ".repeat(5)} T0 {types} type T100 = int"
  sizes = Sizes(
    parser.parse("{deep} type Part = {each("list(90000..) of int", "text(900000..)")}").types,
    :response,
  )
  tasks.isolated(limits: tasks.Limits { memory: 1 << 26 }, () => {
    recipes = recipes_for(sizes.types, :named("A"))
    expect recipes.size == 2 and example(sizes, recipes[1]) == example(sizes, recipes[0])
  })
}

test "the large examples that come before a mistake don't fill memory" {
  (frame, line) = each(
    ("@ type Z = Over", "type T# = Part"),
    (`variant Z { @ last: Over }`, "a#: Part,"),
    (`operation Z GET "/" { @ query last: Over }`, "query q#: Part"),
    (`@ operation Z GET "/" { response 200: Over }`, `operation a# PUT "/" { request: Part }`),
  )
  lines = List.filled_by(500, n => line.replace("#", "{n}")).join(" ")
  types = "type Part = text(900000..) type Over = list(2..) of Part"
  expect problems_in("{frame.replace("@", lines)} {types}").ends_with("for Z {over_text}")
}

test "each kind of example on a page is checked before the page is made" {
  place = each(
    `operation a PUT "/" { query q: @ }`,
    `operation a PUT "/" { query q?: @ }`,
    `operation a PUT "/" { request: { p?: @ } }`,
    `operation a PUT "/" { request: V } variant V { small: { a: int, b: int }, large: @ }`,
    `operation a PUT "/" { request: patch of R } type R = { n: int, p?: @ }`,
    `operation a PUT "/" { response 200: int, response 201: { p?: @ } }`,
    `type a = { client p?: @ }`,
    `type a = { server p?: @ }`,
    `variant a { small: { a: int, b: int }, large: @ }`,
  )
  expect problems_in(place.replace("@", "list(100000..) of int"))
    .ends_with("an example for a {over_values}")
}

test "a patch may reach either limit, and one that's over it is reported at its operation" {
  start = `operation a PUT "/" { request: patch of A } type A = { n: int, p?:`
  expect problems_in("{start} {each("list(99997..) of int", "text(999998..)")} }") == ""
  expect problems_in("{start} list(99998..) of int }") == "1:11: an example for a {over_values}"
  expect problems_in("{start} text(999999..) }") == "1:11: an example for a {over_text}"
}

test "null counts as one value, and a value in its place as what it is" {
  expect problems_in("type A = list(99999..) of N type N = nullable N") == ""
  expect problems_in(
    "type A = {each("list(100000..) of N", "nullable list(100000..) of int")} type N = nullable N"
  ) == "1:6: an example for A {over_values}"
}

test "values in place of null don't fill memory together" {
  set_time_limit(120s)
  many = each(ways_to_multiply()[..4])
  expect problems_in("{many} type Part = nullable list({each(3000, 90000)}..) of int")
    .contains("an example for Many is too large")
}

test "a deprecated field only counts toward a limit if it's required" {
  frame = each(`type A = { @ }`, `variant A { a, b: { @ } }`, `type A = list of { a: { @ } }`)
  large = each("list(100000..) of int", "text(1000000..)")
  expect problems_in(frame.replace("@", "deprecated old?: {large}")) == ""
  expect problems_in(frame.replace("@", "deprecated old: {large}")).contains("too large")
}
