import ./parser

fn report(source: Str) -> List<Text> {
  types = parser.parse(source).types
  endless_types(Sizes(types, :request), Sizes(types, :response)).map(problem => problem.message)
}

test "a loop with a way out isn't reported" {
  expect report(`type A = { a?: A, b: list of A, c: V } variant V { a: A, end }`) == []
}

test "a type that needs itself" {
  expect report(`type A = A`) == ["A has no finite value, because of the loop A -> A"]
  expect report(`type A = { server a: { b: list(1..) of A } }`)
    == ["A has no finite value, because of the loop A.a.b[] -> A"]
}

test "a loop is spelled out once, by its required fields" {
  expect report(`type C = { a: A } type A = { spare?: A, b: B } type B = { a: A }`) == [
    "C has no finite value, because C.a leads into the loop that's shown for A",
    "A has no finite value, because of the loop A.b -> B.a -> A",
    "B has no finite value, because B.a leads into the loop that's shown for A",
  ]
}

test "a variant whose alternatives all lead back" {
  expect report(`variant V { a: V, b: list(1..) of V }`)
    == ["V has no finite value, because of the loop V.a -> V, and no other alternative ends"]
}

test "a variant isn't blamed for the loop that blocks its way out" {
  expect report(`variant V { again: V, out: B } type B = { b: B }`) == [
    "V has no finite value, because V.out leads into the loop that's shown for B, and no other alternative ends",
    "B has no finite value, because of the loop B.b -> B",
  ]
}

test "a loop is reported even if it leads to another" {
  expect report(`type A = { b: B, a: A } type B = { b: B }`) == [
    "A has no finite value, because of the loop A.a -> A",
    "B has no finite value, because of the loop B.b -> B",
  ]
}

test "a loop through a client field has no end in a request" {
  expect report(`type Egg = { client hen: Hen } type Hen = { egg: Egg }`) == [
    "Egg has no finite value, because of the loop Egg.hen -> Hen.egg -> Egg",
    "Hen has no finite value, because Hen.egg leads into the loop that's shown for Egg",
  ]
}

test "a loop through both a client and a server field ends on each side" {
  expect report(`type Egg = { client hen: Hen } type Hen = { server egg: Egg }`) == []
}

test "a type that has a loop on each side is reported once" {
  expect report(`type A = { client c: A, server s: A }`)
    == ["A has no finite value, because of the loop A.s -> A"]
}

test "a type that's only endless in a request refers to a loop that's real on both sides" {
  expect report(`type A = { a: A } type B = { client a: A }`)[1]
    == "B has no finite value, because B.a leads into the loop that's shown for A"
}

test "a type that's only endless in a request isn't referred to a response's loop" {
  expect report(`type A = { server s: A, b: B } type B = { client a: A }`) == [
    "A has no finite value, because of the loop A.s -> A",
    "B has no finite value, because of the loop B.a -> A.b -> B",
  ]
  expect report(`type A = { client c: A, server s: A } type B = { client a: A } type C = { b: B }`)
    == [
      "A has no finite value, because of the loop A.s -> A",
      "B has no finite value, because B.a leads into the loop A.c -> A",
      "C has no finite value, because C.b leads into the loop that's shown for B",
    ]
}

test "null is a way out of any loop" {
  expect report("type A = {each("nullable A", "list(1..) of nullable A", `{ a: nullable A }`)}")
    == []
}
