import ./reference { Reference }
import ./samples { samples_from }

fn with_patch(types: Str) -> Text { `operation a PATCH "/" { request: patch of A } ` + types }

// Returns the smallest and the fuller body, with no white space.
fn bodies(types: Str) -> List<Text> {
  requests = Reference(with_patch(types)).requests
  samples_from(requests, patch_recipes(requests, "A"))
    .map(sample => sample.text.words().list().join(""))
}

fn problems_with(types: Str) -> Text {
  source = with_patch(types)
  _ = Reference(source) catch invalid { return invalid.lines(source).join("\n") }
  ""
}

test "a patch has one field or all, but none that's the server's or fixed" {
  record = `{ server s: int, fixed f?: int, client c: int, n: nullable int, o?: int }`
  expect bodies(each("type A = ", "type A = B type B = C type C = ") + record)
    == [`{"c":1}`, `{"c":1,"n":1,"o":1}`]
}

test "the smallest has the field whose value is smallest in a request, and the first on a tie" {
  expect bodies(`type A = { a: { n: int }, b?: int, c: int }`)[0] == `{"b":1}`
  expect bodies(`type A = { a: { client n: int }, b: { server n: int } }`)[0] == `{"b":{}}`
  expect bodies(`type A = { a: list(1..) of int, b: nullable A }`)[0] == `{"b":null}`
}

test "a field's value is whole, even if it's the same record" {
  expect bodies(`type A = { server s: int, fixed f: int, next?: A, n: int }`)
    == [`{"n":1}`, `{"next":{"f":1,"n":1},"n":1}`]
}

test "what lies deep is only added if the fuller patch would be no larger" {
  deep = `type B = { c: C } type C = { n?: int }`
  expect bodies(`type A = { b: B } ` + deep)[1] == `{"b":{"c":{"n":1}}}`
  expect bodies(`type A = { b: B, n: int } ` + deep)[1] == `{"b":{"c":{}},"n":1}`
}

test "a patch leaves out a deprecated field, even one that its record requires" {
  expect bodies("type A = \{ deprecated a{each("", "?")}: int, b: int, c?: int }")
    == [`{"b":1}`, `{"b":1,"c":1}`]
  expect bodies(`type A = { b: { deprecated x: int, deprecated y?: int } }`)
    == [`{"b":{"x":1}}`, `{"b":{"x":1}}`]
}

test "a patch sets one deprecated field if it may set no other" {
  record = `{ fixed f: int, deprecated a: list(100..) of int, deprecated b?: list of int, @ }`
  expect bodies("type A = " + record.replace("@", each("", "deprecated c: int")))
    == [`{"b":[]}`, `{"b":[1]}`]
}

test "the smallest patch passes over a deprecated field, even one with a smaller value" {
  expect bodies(`type A = { emails: list(1..) of email, deprecated email?: email }`)
    == [`{"emails":["ada@example.com"]}`, `{"emails":["ada@example.com"]}`]
  expect bodies(`type A = { a: { n: int }, deprecated b?: int }`)
    == [`{"a":{"n":1}}`, `{"a":{"n":1}}`]
  expect bodies(
    `type A = { deprecated a: int, b: list(2..) of int, c: { n: int }, d: { n: int } }`
  )[0] == `{"c":{"n":1}}`
}

test "only a record can be patched" {
  other = each("int", "list of R", "nullable R", `nullable { n: int }`, "nullable A", "V")
  expect problems_with("type A = {other} " + `type R = { n: int } variant V by k { r: { n: int } }`)
    == "1:43: a patch needs a record, and A isn't one"
  expect problems_with("type A = A").contains("A has no finite value")
}

test "a patch needs a field to set" {
  expect problems_with("type A = " + each(`{}`, `{ server s: int, fixed f?: int }`))
    == "1:43: a patch of A has nothing to set, since it can't have a server or a fixed field"
}
