import tasks
import ./pages { pages_of }
import ./reference { Reference }

const over_values = "is too large: the limit is 100,000 JSON values"
const over_text = "is too large: the limit is 1,000,000 code points"

// A run that takes long or fills memory is stopped, which fails the test.
fn problems_in(source: Str) -> Text {
  tasks.isolated(limits: tasks.Limits { cpu: :total(10s), memory: 1 << 28 }, () => {
    _ = pages_of(Reference(source)) catch invalid { return invalid.lines(source).join("\n") }
    ""
  })
}

test "an example may reach either limit" {
  shape = each("list(99999..) of int", "text(1000000..)", "list(1000..) of text(1000..1000)")
  expect problems_in("type A = {shape}") == ""
}

test "an example with too many values is refused" {
  expect problems_in("type A = list({each("100000", "100000000000")}..) of int")
    == "1:6: an example for A {over_values}"
}

test "field names count as text" {
  expect problems_in(`type A = list(1000..) of { a: text(1000..1000) }`)
    == "1:6: an example for A {over_text}"
}

test "types that each hold two of the next are refused" {
  types = List.filled_by(40, n => "type T{n} = \{ a: T{n + 1}, b: T{n + 1} }\n").join("")
  expect problems_in("{types}type T40 = int") == "1:6: an example for T0 {over_values}"
}

test "a text that has to be too long is refused, even where no example has it" {
  text = "text({each("1000001", "100000000000")}..)"
  expect problems_in("type A = {text}") == "1:10: a text in A {over_text}"
  expect problems_in("type A = list(..0) of {text}") == "1:23: a text in A {over_text}"
  expect problems_in("type A = int operation b GET \"/\" \{ query q?: {text} }")
    == "1:46: a text in b {over_text}"
}
