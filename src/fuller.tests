import ./parser

fn fuller_a(source: Str, side: Side = :response) -> Text {
  fuller(Sizes(parser.parse(source).types, side), Nesting(), :named("A"), 100).json()
}

test "it has the optional fields, and an item in each list that may have one" {
  expect fuller_a(`type A = { a?: int, b: list of bool, c: list(..0) of int, d: list(3..) of int }`)
    == `{"a":1,"b":[true],"c":[],"d":[1,1,1]}`
}

test "a request leaves out what the server sets, even if it's optional" {
  source = `type A = { server id?: int, b?: B } type B = { server id: int, n?: int }`
  expect fuller_a(source, :response) == `{"id":1,"b":{"id":1,"n":1}}`
  expect fuller_a(source, :request) == `{"b":{"n":1}}`
}

test "a recursion is shown once, and then ended by the shortest way out" {
  expect fuller_a(`type A = { n: int, next?: A }`) == `{"n":1,"next":{"n":1}}`
  expect fuller_a(`variant A { n: int, sum: list(2..) of A, zero }`) == `{"sum":["zero","zero"]}`
}

test "a second item shows something new" {
  expect fuller_a(`type A = list of B type B = { n?: int }`) == `[{"n":1},{}]`
  expect fuller_a(`type A = list of B variant B { a, b, c }`) == `["a","b"]`
  expect fuller_a(`type A = list(..1) of B variant B { a, b, c }`) == `["a"]`
}

test "only five levels are filled in" {
  expect fuller_a("type A = {"list of ".repeat(50)} int") == "[[[[[[]]]]]]"
}

test "only two named records are filled in, one inside the other" {
  source = `type A = B type B = { c?: C } type C = { d?: D } type D = { n?: int }`
  expect fuller_a(source) == `{"c":{"d":{}}}`
}

test "a named list is filled in inside the second named record" {
  start = `type A = { customer?: Customer } type Customer = { tags: Tags } type Tags = `
  expect fuller_a(start + "list of text") == `{"customer":{"tags":["example tags"]}}`
  expect fuller_a(start + `list(1..) of { name: text, color?: text }`)
    == `{"customer":{"tags":[{"name":"example name","color":"example color"}]}}`
}

// Each holds the next at @, with # for its place. No list has room for a second use of a type.
table Layer      | shape: Str                 | declaration: Str {
  record         | `{ a: @, n?: int }`        | ""
  named_record   | "T#"                       | `type T# = { a: @ }`
  optional_field | "T#"                       | `type T# = nullable { a?: @ }`
  variant        | "T#"                       | `variant T# { a: @ }`
  list           | "list(..1) of @"           | ""
  nullable_list  | "nullable list(1..1) of @" | ""
}

// `naming` declares L# as a name for the list at @. If it's none, lists are written in place.
fn nested(layers: [Layer], naming: Str?) -> Text {
  var inner = "int", declarations = ""
  for at, layer in reverse layers {
    declarations.add(layer.declaration.replace("#", "{at}").replace("@", inner) + "\n")
    inner = layer.shape.replace("#", "{at}").replace("@", inner)
    if layer is :list | :nullable_list and naming is some(declaration) {
      declarations.add(declaration.replace("#", "{at}").replace("@", inner) + "\n")
      inner = "L{at}"
    }
  }

  "{declarations}type A = {inner}"
}

test "giving a list a name changes no fuller example, wherever it's used once" {
  naming = each("type L# = @", "type L# = M# type M# = @", "type L# = nullable M# type M# = @")
  outer = [each(Layer.all), each(Layer.all), each(Layer.all)]
  for fourth in Layer.all {
    for last in [Layer.record, Layer.list] {
      layers = outer[..] + [fourth, last]
      in_place = if naming.contains("nullable") { "nullable list" } else { "list" }
      expect (layers, fuller_a(nested(layers, naming)))
        == (layers, fuller_a(nested(layers, none).replace("list", in_place)))
    }
  }
}

test "a named list is filled in once, at any depth" {
  source = `type A = { b: B, z: L } type B = { x: L, y: L } type L = list of int`
  expect fuller_a(source) == `{"b":{"x":[1],"y":[]},"z":[]}`
}

test "a name that gains nothing inside the second named record is filled in further on" {
  (shape, lean, filled) = each(
    ("C", `{}`, `{"n":1}`),
    ("nullable C", `{}`, `{"n":1}`),
    ("list(1..1) of C", `[{}]`, `[{"n":1}]`),
    (`list(1..1) of { c: C }`, `[{"c":{}}]`, `[{"c":{"n":1}}]`),
  )
  source = `type A = { b: B, z: N } type B = { y: N } type C = { n?: int } type N = ` + shape
  expect fuller_a(source) == "\{\"b\":\{\"y\":{lean}},\"z\":{filled}}"
}

test "types that all name each other don't make it explode" {
  names = ["A"] + List.filled_by(29, n => "T{n}")
  fields = names.map(name => "{name}?: {name}").join(" ")
  expect fuller_a(names.map(name => "type {name} = \{ {fields} }").join("\n")).size < 10_000
}

test "there's a fuller example even if all that can be added lies deep" {
  expect fuller_a(`type A = { b: B } type B = { c: C } type C = { n: int, e?: bool }`)
    == `{"b":{"c":{"n":1,"e":true}}}`
  expect fuller_a("type A = {"list(1..) of ".repeat(6)} list of int") == "[[[[[[[1]]]]]]]"
  expect fuller_a(`type A = { v: V } variant V { a: Id, b: { n?: int } } type Id = int`)
    == `{"v":{"b":{"n":1}}}`
}

test "the search for something to add tries each type once" {
  variants = List.filled_by(40, n => "variant V{n} \{ a: V{n + 1}, b: V{n + 1} }").join("\n")
  expect fuller_a("type A = V0 type V40 = int {variants}")
    == `{"a":`.repeat(40) + "1" + "}".repeat(40)
}

test "something deep that's too large to add doesn't refuse the example" {
  source = `type A = { b: B } type B = { c: C } type C = { d?: list(281474976710656..) of int }`
  expect fuller_a(source) == `{"b":{"c":{}}}`
}

test "it has a value in place of null, even if that's no larger" {
  expect fuller_a(`type A = { bio: nullable text }`) == `{"bio":"example bio"}`
  expect fuller_a(`type A = nullable list of nullable nullable int`) == "[1]"
}

test "null ends a recursion" {
  expect fuller_a(`type A = { next: nullable A }`) == `{"next":{"next":null}}`
  expect fuller_a(`type A = list(1..) of nullable A`) == "[[null]]"
  expect fuller_a(`type A = nullable B type B = A`) == "null"
}

test "a deep null gives way to a larger value, if there's nothing else to add" {
  deep = `type A = { b: B } type B = { c: C } type C = { d: nullable D } type D = `
  expect fuller_a(deep + each(`{ n: int }`, `{ n?: int }`, `nullable { n: int }`))
    == `{"b":{"c":{"d":{"n":1}}}}`
  expect fuller_a(deep + each("int", "nullable D")) == `{"b":{"c":{"d":null}}}`
}

test "null is replaced in a type's second use, and in the items that pad a list" {
  expect fuller_a(`type A = { a: N, b: N } type N = nullable int`) == `{"a":1,"b":1}`
  expect fuller_a(`type A = list(3..) of B type B = { n: nullable int, o?: int }`)
    == `[{"n":1,"o":1},{"n":1},{"n":1}]`
}

test "null is replaced for five levels and two named records" {
  expect fuller_a("type A = {"list of ".repeat(4)} nullable int") == "[[[[1]]]]"
  expect fuller_a("type A = {"list of ".repeat(5)} nullable int") == "[[[[[null]]]]]"

  source = `type A = { b?: B } type B = @ { n: N, c: C } type C = @ { n: N } type N = nullable int`
  expect fuller_a(source.replace("@", each("", "nullable"))) == `{"b":{"n":1,"c":{"n":null}}}`
}

test "adding something deep doesn't bring a null back" {
  expect fuller_a(`type A = { n: nullable int, b: B } type B = { c: C } type C = { e?: bool }`)
    == `{"n":1,"b":{"c":{"e":true}}}`
  expect fuller_a(`variant A { a: Id, b: { n: nullable int } } type Id = int`) == `{"b":{"n":1}}`
}

test "a deprecated field is left out, however deep" {
  source = `type A = { deprecated a?: int, b?: list of { deprecated c?: int, d?: int } }`
  expect fuller_a(source, each(Side.all)) == `{"b":[{"d":1}]}`

  deep = `type A = { b: B } type B = { c: C } type C = `
  expect fuller_a(deep + `{ deprecated d?: int }`) == `{"b":{"c":{}}}`
  expect fuller_a(deep + `{ deprecated d?: int, e?: int }`) == `{"b":{"c":{"e":1}}}`
}

test "a deprecated field stays on a side that requires it" {
  source = `type A = { deprecated a: int, deprecated server b: int, deprecated client c: int }`
  expect fuller_a(source, :request) == `{"a":1,"c":1}`
  expect fuller_a(source, :response) == `{"a":1,"b":1}`
}

test "what's left out neither uses up a type's filling in, nor makes an alternative come first" {
  expect fuller_a(`type A = { deprecated a?: B, b: B } type B = { n?: int }`) == `{"b":{"n":1}}`
  expect fuller_a(`variant A { a: { deprecated x?: int, deprecated y?: int }, b: { z?: int } }`)
    == `{"b":{"z":1}}`
}
