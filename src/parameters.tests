import ./parser

fn problems_with(path: Str, line: Str) -> Text {
  types = `
    type Id = int type Other = Id
    type Tag = nullable text type Label = Tag type Labels = list of Label
    type Nothing = nullable Nothing
    variant Bare { a, b } variant Full { a, b: int } variant Spaced { a, "b " }
    `
  service = parser.parse("operation a GET \"{path}\" \{ {line} } {types}")
  parameter_problems(service).map(problem => problem.message).join("\n")
}

test "scalars, bare names and a query's lists are accepted" {
  expect problems_with(
    "/",
    each("header p: Other", "query p: Bare", "query p?: list of Bare", "query p: list(1..) of Id"),
  ) == ""
}

test "what plain text can't hold is refused" {
  line =
    each(`query p: {}`, "query p: Full", "header p?: list of int", "query p?: list of list of int")
  expect problems_with("/", line)
    == "p has to be a scalar, a variant of bare names, or in a query a list of those"
}

test "a parameter that could be null, or hold one, is refused" {
  shape = each("nullable int", "Label", "Nothing", "nullable Bare", "nullable list of int")
  refusal = "p can't be null or hold a null, since it's sent as text"
  expect problems_with(`/{p}`, "path p: {shape}") == refusal
  expect problems_with("/", "{each("header p:", "query p?:", "query p?: list of")} {shape}")
    == refusal
  expect problems_with("/", "query p?: Labels") == refusal
}

test "a required parameter can't vanish from the address" {
  expect problems_with("/", "query p: list of int")
    .starts_with("p has to be optional or have an item")
  expect problems_with(`/{p}`, each("path p: text(..0)", `path p: text e.g. ".."`))
    == "p needs a sample that can stand in a path"
}

test "a header's sample can't have a space that HTTP would drop" {
  shape = each(`text(2..2) e.g. "  "`, `text e.g. " a"`, `"a "`, "Spaced")
  expect problems_with("/", "header p: {shape}")
    == "p needs a sample with no space at either end, since HTTP drops those from a header"
  expect problems_with("/", "query p: {shape}") == ""
}
