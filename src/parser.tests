fn problems_in(source: Str) -> Text {
  _ = parse(source) catch invalid { return invalid.lines(source).join("\n") }
  ""
}

fn body_of(source: Str) -> Body { parse(source).types.value_at(0).body }

fn scalar(kind: Kind, label: Str = "") -> Shape { :scalar(Scalar(kind, label)) }

// --- Types ---

test "a record's fields keep their marks and documentation" {
  source = `
    type A = {
      # Only for the authors.
      /// The id.
      ///
      /// It's unique.
      server id: uuid
      server?: bool, "next one"?: list(..2) of A
    }
    `
  expect body_of(source) == :plain(:record([
    Field {
      name: "id",
      shape: scalar(:formatted(:uuid)),
      mark: :server,
      doc: "The id.\n\nIt's unique.",
    },
    Field { name: "server", shape: scalar(:boolean), is_optional: true },
    Field { name: "next one", shape: :list(Length { high: 2 }, :named("A")), is_optional: true },
  ]))
}

test "documentation can't follow a field on its line" {
  expect problems_in("type A = \{ a: int /// About a.\nb: int }")
    == "1:19: /// goes on a line of its own, above what it describes"
}

test "nullable takes the whole type that follows it" {
  expect body_of("type A = nullable list of nullable A")
    == :plain(:nullable(:list(Length {}, :nullable(:named("A")))))
  expect problems_in("type A = nullable") == "1:18: expected a type"
  expect problems_in("type nullable = int") == "1:6: nullable is the name of a built-in type"
  expect problems_in(`type Nullable = { nullable: int }`) == ""
  expect problems_in("type A = {"nullable ".repeat(100_000)} int")
    .ends_with("this nests too deeply to read")
}

test "each mistake in a type is reported where it is" {
  expect problems_in("type A = B") == "1:10: there's no type named B"
  expect problems_in("type A = int(2..1)") == "1:13: this range is empty"
  expect problems_in("type A = int(1..2) e.g. 3") == "1:25: this sample isn't a value of its type"
  expect problems_in("type A = int(0.5..)") == "1:14: expected a whole number of at most 64 bits"
  expect problems_in("type A = text(-1..)") == "1:15: expected a length from 0 to 2^56"
  expect problems_in("type A = list int") == "1:15: expected of, as in list of text"
  expect problems_in("type A = int type a = int")
    == "1:19: another type is named a, if case is ignored"
  expect problems_in("type url = text") == "1:6: url is the name of a built-in type"
  expect problems_in("type ../a = int")
    == "1:6: expected the type's name, which starts with a letter"
  expect problems_in("type A = \"a\nb\"") == `1:12: expected a closing quote, \" or \\`
  expect problems_in(`type A = { a: int, server a: int }`) == "1:27: a is given twice"
  expect problems_in(`type A = { a: int`) == "1:18: expected a name"
  expect problems_in(`variant V {}`) == "1:9: V needs an alternative"
  expect problems_in(`variant V { a, a }`) == "1:16: a is given twice"
  expect problems_in(`variant V by k { a: int }`)
    == "1:18: a needs fields in braces, to go beside the tag k"
  expect problems_in(`variant V by k { a: { k: int } }`)
    == "1:18: a can't have a field k, which is its variant's tag"
}

test "one run reports several mistakes, in order" {
  expect problems_in("type A = C\r\ntype B = int(2..1)")
    == "1:10: there's no type named C\n2:13: this range is empty"
}

test "a name that's too long for a file is refused" {
  expect problems_in("type {"A".repeat(250)} = int")
    == "1:6: this name is too long: the limit is 200 characters"
}

test "nesting that would overflow the stack is refused" {
  expect problems_in("type A = " + `{ a: `.repeat(100_000))
    .ends_with("this nests too deeply to read")
}

// --- Numbers, ranges and samples ---

test "ranges and samples" {
  expect body_of("type A = int(-5..5)") == :plain(scalar(:integer(IntRange { low: -5, high: 5 })))
  expect body_of("type A = number(0..2.5)")
    == :plain(scalar(:number(NumberRange { low: 0.0, high: 2.5 })))
  expect body_of("type A = text(3..)") == :plain(scalar(:text(Length { low: 3 }), "a"))
  expect body_of(`type A = text e.g. "a\"\\#"`) is :plain(:scalar(own))
    and own.sample() == :text(`a"\#`)
  expect body_of("type A = bool e.g. false") is :plain(:scalar(flag))
    and flag.sample() == :boolean(false)
}

test "a number isn't read as a shorter one and something else" {
  expect problems_in("type A = number({each("0...100", "...100")})")
    == "1:16: a range has just two dots"
  expect problems_in("variant V \{ a: number e.g. {each("1e5", "2.5e-3", "1_000", "1,000")} }")
    == "1:28: expected a number in plain digits, as in -1000 or 0.25"
  expect problems_in(`variant V { a: int e.g. 1,b: int e.g. 1, 000 }`) == ""
}

// Returns every text of one to five of the characters that numbers are written with elsewhere.
fn spellings() -> List<Text> {
  var all = List<Text>(), longest: List<Text> = [""]
  for _ in 0..5 {
    longest = longest.flat_map(start => "05.-e_".char_list().map(c => "{start}{c}"))
    all.extend(longest)
  }

  all
}

fn body_if_accepted(source: Str) -> Body? {
  body_of(source) catch _ { return none }
}

test "a sample is read whole, or refused" {
  for spelling in spellings() {
    value: F64? = if spelling.has('e') { none } else { spelling.to_float() }
    read = body_if_accepted("variant V \{ a: number e.g. {spelling} }")
    expect (spelling, read is none) == (spelling, value is none)
    if read is some(body) {
      expect body is :variant([only])
        and only.shape is :record([field])
        and field.shape is :scalar(own)
        and own.sample() is :number(sample)
        and sample == value
    }
  }
}

// Each way to read the text as two dots, with a number or nothing on either side.
fn ranges_in(text: Str) -> List<(F64?, F64?)> {
  var ranges = List<(F64?, F64?)>()
  for at in 0..text.size {
    after = text[at..].strip_prefix("..") else continue
    if [text[..at], after].all(end => end.is_empty() or end.to_float() is not none) {
      ranges.push((text[..at].to_float(), after.to_float()))
    }
  }

  ranges
}

test "a range is only accepted if there's one way to read it" {
  for spelling in spellings() {
    if body_if_accepted("type A = number({spelling})") is some(body) {
      :plain(:scalar(own)) = body else panic("a number is a scalar")
      :number(range) = own.kind else panic("it was declared as a number")
      ends: (F64?, F64?) = (range.low, range.high)
      expect (spelling, ranges_in(spelling)) == (spelling, [ends])
    }
  }
}

// --- Alternatives, and the commas between them ---

test "an alternative's shape includes its tag" {
  flag = Field { name: "b", shape: scalar(:boolean) }
  expect body_of(`variant V { a, b: bool }`) == :variant([
    Alternative { name: "a", shape: constant("a") },
    Alternative { name: "b", shape: :record([flag]) },
  ])
  expect body_of(`variant V by kind { a, c: { b: bool } }`) == :variant([
    Alternative { name: "a", shape: :record([Field { name: "kind", shape: constant("a") }]) },
    Alternative { name: "c", shape: :record([Field { name: "kind", shape: constant("c") }, flag]) },
  ])
}

const needs_comma = "expected a comma between alternatives, and a name with a space needs quotes"

test "a name with a space isn't taken for two alternatives" {
  expect problems_in(`variant Stock { in stock, sold out }`) == "1:20: {needs_comma}"
}

test "two alternatives are accepted exactly if a comma or a line's end is between them" {
  heading = each("variant V", "variant V by kind")
  first = each("a", `"a b"`, "server", "a:\n\{}", "a: \{\n  b: int\n}", "a: \{ b: int c: int }")
  between = each(" ", "\t", ",", " , ", "\n", "\r\n  ", " # Or, this.\n", "\n, ", "\n/// Or.\n")
  second = each("z", `"z"`, "2", "z: \{}")
  source = "{heading} \{ {first}{between}{second} }"
  if between.has(',') or between.has('\n') {
    expect body_of(source) is :variant([_, _])
  } else {
    expect problems_in(source).contains("comma") and problems_in(source).contains("needs quotes")
  }
}

test "a word after an alternative's type isn't one more alternative" {
  shape =
    each("int", "V", "text(1..)", "date", `"b"`, "list of int", "bool e.g. true", "int e.g. 1")
  expect problems_in("variant V \{ a:\n{shape} z }") == "2:{shape.size + 2}: {needs_comma}"
  expect body_of("variant V \{ a: {shape}\nz }") is :variant([_, _])
}

// --- Marks and deprecated: what may have them ---

test "a field may have a mark, a mark's name, or both" {
  name = each(Mark.all).name
  mark = each(Mark.all)
  rest = each(": int", "?: int", " # A note.\n : int")
  expect body_of("type A = \{ {name}{rest} }") is :plain(:record([plain]))
    and plain.name == name
    and plain.mark is none
  expect body_of("type A = \{ {mark.name} {name}{rest} }") is :plain(:record([marked]))
    and marked.name == name
    and marked.mark == mark
}

test "a field can't have two marks" {
  first = each(Mark.all).name
  rest = "{each(Mark.all).name} {each("secret", `"a b"?`, "fixed", "fixed secret")}"
  expect problems_in("type A = \{ {first} {rest}: text }")
    == "1:{13 + first.size}: a field can only have one mark"
}

test "a deprecated field may have any mark, and any name" {
  mark: Mark? = each(none, some(:server), some(:client), some(:fixed))
  name = each("a", `"a"`, "deprecated", "deprecated-a", "server")
  rest = each(": int", "?: int", " # A note.\n : int")
  is_deprecated = each(false, true)
  start = if is_deprecated { "deprecated" } else { "" }
  expect body_of("type A = \{ {start} {mark?.name else ""} {name}{rest} }")
      is :plain(:record([field]))
    and (field.name, field.mark, field.is_deprecated)
      == (name.trim_chars("\""), mark, is_deprecated)
}

test "deprecated can't follow a mark, or be given twice" {
  first = each("server", "client", "fixed", "deprecated", "deprecated server")
  expect problems_in("type A = \{ {first} deprecated {each("a", "deprecated", "fixed a")}?: int }")
    == "1:{13 + first.size}: deprecated goes before a field's mark, and only once"
}

test "a mark goes only on a field" {
  mark = each(Mark.all).name
  expect problems_in("variant V \{ {mark} a: int }").starts_with("1:13: {mark} only marks a field")
  expect body_of("variant V \{ {mark}{each(",", "\n", ": int,")} a }") is :variant([_, _])

  place = each(
    "@ type A = int",
    "type A = @ int",
    `type A = { a: @ int }`,
    `operation a PUT "/" { query @ q: int }`,
    `operation a PUT "/" { @ request: int }`,
  )
  expect problems_in(place.replace("@", "")) == "" and problems_in(place.replace("@", mark)) != ""
}

test "the server's mark isn't taken for an alternative" {
  expect problems_in(`variant Status { draft, server archived }`)
    == "1:25: server only marks a field, so put a comma after it if it's a name, "
      + "and a name with a space needs quotes"
}

test "only a field can be deprecated" {
  expect problems_in("variant V {each("", "by k")} \{ a, deprecated {each("b", `"b"`, "b: \{}")} }")
    .contains("deprecated only marks a field")
  expect problems_in("operation a GET \"/\" \{ {each(Location.all).name} deprecated p: int }")
    .ends_with(": a parameter can't be deprecated")

  place = each(
    "@ type A = int",
    `type A = { a: @ int }`,
    `operation a PUT "/" { @ query q: int }`,
    `operation a PUT "/" { @ request: int }`,
  )
  expect problems_in(place.replace("@", "")) == ""
    and problems_in(place.replace("@", "deprecated")) != ""
}

test "an alternative may be named server" {
  alternative = each("server,", "server\n", "server # A note.\n", "server: int,", `"server",`)
  expect body_of("variant V \{ {alternative} client }") is :variant([first, second])
    and (first.name, second.name) == ("server", "client")
}

test "an alternative, a parameter or a type may be named deprecated" {
  expect body_of("variant V \{ deprecated{each(",", "\n", ": int,")} a }") is :variant([first, _])
    and first.name == "deprecated"
  expect problems_in(`operation a GET "/" { query deprecated?: bool, header deprecated: int }`)
    == ""
  expect body_of(`type deprecated = { a?: deprecated b: int }`) is :plain(:record([a, b]))
    and a.shape == :named("deprecated")
    and not b.is_deprecated
}

// --- Marks and deprecated: which line they stand on ---

fn goes_before(word: Str) -> Text { "{word} goes before its field, and not after it" }

test "a mark after its field doesn't go to the next one" {
  expect problems_in("type User = \{\n  id: uuid server\n  name: text\n}\n")
    == "2:12: {goes_before("server")}"
  expect problems_in(`
    variant Pay by kind {
      card: {
        holder?: {
          name: text
        }, deprecated # going away
        digits?: text
      }
    }
    `)
    == "5:8: {goes_before("deprecated")}"
}

test "a mark may be on a line of its own, or between fields that share a line" {
  source = `
    type User = { server
      id: uuid
      deprecated
      client
      pin?: text
      name: text fixed login: text
      age: int server: text, deprecated?: bool
    }
    variant State {
      active, deprecated
      removed
    }
    `
  expect body_of(source) is :plain(:record(fields))
    and fields.map(field => "{field.mark?.name else "-"} {field.name}").join(", ")
      == "server id, client pin, - name, fixed login, - age, - server, - deprecated"
    and fields.filter(field => field.is_deprecated).map(field => field.name) == ["pin"]
}

const markings = ["server", "client", "fixed", "deprecated", "deprecated fixed"]

// Each is a whole field, however many lines it takes.
const first_fields = [
  "a: int",
  "a: text",
  "a: T",
  "server: int(1..)",
  "fixed a?:\n  list of T",
  `a: text e.g. "#,"`,
  "a: \{\n  b: int\n}",
]

test "marks are read the same in any layout, unless they end the line of the field before" {
  frame = each(`type T = { @ }`, `type T = list of { r: { @ } }`, `variant T by k { v: { @ } }`)
  first = each(first_fields)
  marking = each(markings)
  for before in [" ", ",", "\t, ", "\n", ",\r\n  ", "\n, ", " # A note.\n", "\n/// About it.\n"] {
    for after in [" ", "\t", "\n", " \r\n", "\n\n  ", " # A note.\n"] {
      for next in ["z: int", `"z z"?: int`, "client: int", "deprecated\n?: int"] {
        source = frame.replace("@", "{first}{before}{marking}{after}{next}")
        if before.has('\n') or not after.has('\n') {
          plain = frame.replace("@", "{first}{before}\n{marking} {next}")
          expect (source, body_of(source)) == (source, body_of(plain))
        } else {
          above = "{frame.cut('@').0}{first}{before}".lines()
          place = "{above.size}:{above[above.size - 1].size + 1}"
          expect (source, problems_in(source))
            == (source, "{place}: {goes_before(marking.cut(' ').0)}")
        }
      }
    }
  }
}

test "whatever else follows a mark after its field, the report is about that mark" {
  word = each("server", "client", "fixed", "deprecated")
  rest = each(
    " }",
    "\n}",
    "",
    ", z: int }",
    ",\nz: int }",
    "\nfixed z: int }",
    " client\nz: int }",
    " deprecated\nz: int }",
    " /// About it.\nz: int }",
  )
  expect problems_in("type T = \{ a: int {word}{rest}") == "1:19: {goes_before(word)}"
}

// --- The service and its operations ---

test "a service and an operation" {
  service = parse(`
    /// Sells books.
    service "Shop" at "https://shop.example/v1/"
    operation rename PUT "/books/{id}" {
      path id: int
      query id?: bool
      /// The new name.
      request: text
      response 200: bool
      response 404
    }
    `)
  expect (service.title, service.address, service.doc)
    == ("Shop", "https://shop.example/v1", "Sells books.")
  operation = service.operations[0]
  expect operation.name == "rename" and operation.method == :put and operation.path == `/books/{id}`
  expect operation.fields_in(:path) == [Field { name: "id", shape: scalar(:integer(IntRange {})) }]
  expect operation.fields_in(:query)
    == [Field { name: "id", shape: scalar(:boolean), is_optional: true }]
  expect operation.request?.doc == "The new name."
  expect operation.responses == [
    Response { status: 200, body: scalar(:boolean), doc: "" },
    Response { status: 404, body: none, doc: "" },
  ]
}

test "each mistake in an operation is reported where it is" {
  expect problems_in(`service "S" at "shop.example"`)
    == "1:16: expected an http or https address that a path can follow"
  expect problems_in(`service "S" at "http://a" service "S" at "http://a"`)
    == "1:35: the service is given twice"
  expect problems_in(`operation a get "/" {}`) == "1:13: expected a method, such as GET"
  expect problems_in(`operation a GET "a" {}`) == "1:17: a path begins with /"
  expect problems_in(`operation a GET "/a?b" {}`)
    == "1:17: this path has a character that needs percent-encoding"
  expect problems_in(`operation a GET "/{b}" {}`)
    == "1:17: each name in braces needs a path parameter"
  expect problems_in(`operation a GET "/" { path b: int }`) == `1:17: the path lacks {b}`
  expect problems_in(`operation a GET "/{b}" { path b?: int }`)
    == "1:17: the path parameter b can't be optional"
  expect problems_in(`operation a GET "/" { header "a b": int }`)
    == "1:23: a b can't be the name of a header"
  expect problems_in(`operation a PUT "/" { header Content-Length: int }`)
    == "1:23: Content-Length can't be a parameter, since it depends on the body"
  expect problems_in(`operation a PUT "/" { header transfer-encoding?: text }`)
    == "1:23: transfer-encoding can't be a parameter, since it depends on the body"
  expect problems_in(`operation a GET "/" { header A: int header a: int }`)
    == "1:37: header a is given twice"
  expect problems_in(`operation a GET "/" { response 200 response 200 }`)
    == "1:36: response 200 is given twice"
  expect problems_in(`operation a GET "/" { response 600 }`)
    == "1:23: expected a status from 100 to 599"
  expect problems_in(`operation a HEAD "/" { request: int }`)
    == "1:24: a HEAD request can't have a body"
  expect problems_in(`operation a PUT "/" { request: B }`) == "1:32: there's no type named B"
  expect problems_in(`operation a GET "/" {} operation A GET "/" {}`)
    == "1:34: another operation is named A, if case is ignored"
}

test "a service's address can't have what curl would take for a pattern" {
  expect problems_in("service \"S\" at \"http://a/" + each(`{v1,v2}"`, `[1-9]"`))
    == "1:16: expected an http or https address that a path can follow"
}

fn problems_in_path(path: Str, parameters: Str = "path b: int") -> Text {
  problems_in("operation a GET \"{path}\" \{ {parameters} }").trim_prefix("1:17: ")
}

test "a path that wouldn't be sent as it's shown is refused" {
  expect problems_in_path(each(`/{b}/{b}`, `/.{b}.json`, `/%2F{b}/.../`)) == ""
  expect problems_in_path(each(`/{b}/..`, `/./{b}`, `/{b}/%2E%2e/c`))
    == "a path can't have . or .. as a segment, since curl would send another path"
  expect problems_in_path(each(`/%zz/{b}`, `/%{b}`, `/%2{b}`))
    == "this path has a character that needs percent-encoding"
  expect problems_in_path(`/{{b}}/{/}`, `path b: int, path "/": int`)
    == "each name in braces needs a path parameter"
  expect problems_in_path(`/{a{b}}`, `path "a{b}": int`)
    == `the path parameter a{b} can't have a brace in its name`
}

test "a response that HTTP gives no body can't have one" {
  expect problems_in(`operation a DELETE "/" { response 204: { a: int } }`)
    == "1:26: a 204 response can't have a body"
  expect problems_in(`operation a HEAD "/" { response 200: int }`)
    == "1:24: a response to HEAD can't have a body"
}

test "every status of every method may have a body, exactly if HTTP can deliver one" {
  method = each(Method.all)
  for status in 100..=599 {
    start = "operation a {method.word} \"/\" \{ response {status}"
    expect problems_in("{start} }") == ""

    problems = problems_in("{start}: \{} }")
    is_delivered = method != :head and status >= 200 and not [204, 205, 304].has(status)
    expect (status, problems.is_empty()) == (status, is_delivered)
    expect is_delivered or problems.contains("{status}") or problems.contains(method.word)
  }
}

// --- Patches ---

test "a patch may be the request of any method that allows a body" {
  method = each(Method.all)
  expect problems_in(
    "operation patch {method.word} \"/\" \{ request: patch of Patch } type Patch = int"
  ).is_empty() == (method != :head)
}

test "a patch in a HEAD request is a mistake that says so" {
  expect problems_in(`operation a HEAD "/" { request: patch of A } type A = { n: int }`)
    == "1:24: a HEAD request can't have a body, not even a patch"
}

test "a patch stands only directly after request:" {
  place = each(
    "type B = @",
    `type B = { request: @ }`,
    `variant B { b: @ }`,
    `operation a PUT "/" { response 200: @ }`,
    `operation a PUT "/" { query q: @ }`,
    `operation a PUT "/" { request: nullable @ }`,
    `operation a PUT "/" { request: list of @ }`,
  )
  expect problems_in(place.replace("@", "patch of A"))
    .ends_with(": a patch can only stand directly after request:")
  expect problems_in("type patch = int") == "1:6: patch is the name of a built-in type"
}

test "a patch takes a declared type's name" {
  start = `operation a PUT "/" { request: patch`
  other = each("}", "text", `{ a: int }`, `"A"`, "list of A", "nullable A", "patch of A")
  expect problems_in("{start} of {other} }") == "1:41: expected the name of a record to patch"
  expect problems_in("{start} of A }") == "1:41: there's no type named A to patch"
  expect problems_in("{start} A }") == "1:38: expected of, as in patch of User"
}
