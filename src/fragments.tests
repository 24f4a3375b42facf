import ./parser

fn described(source: Str, side: Side? = :response) -> Text {
  service = parser.parse("type A = {source}")
  :plain(shape) = service.types.value_at(0).body else panic("it isn't a variant")
  describe(shape, side).into_text()
}

test "ranges are put in words" {
  expect described("int") == "whole number"
  expect described("int(0..)") == "whole number (at least 0)"
  expect described("number(-1..2.5)") == "number (-1 to 2.5)"
  expect described("text(..1)") == "text (at most 1 character)"
  expect described("list(2..2) of A") == "list (exactly 2 items) of <a href='type-A.html'>A</a>"
}

test "null is named before the other values" {
  expect described("nullable list of nullable A")
    == "null or list of null or <a href='type-A.html'>A</a>"
}

test "a request's table lacks what the server sets" {
  source = `{ server id: int }`
  expect described(source, :response).contains("<code>id</code> <small>set by the server</small>")
  expect described(source, :request) == "object"
}

test "a response's table lacks what only the client sends" {
  source = `{ client a: int, client b?: int }`
  html = described(source, :request)
  expect html.contains("<code>a</code> <small>required, only sent by the client</small>")
  expect html.contains("<code>b</code> <small>optional, only sent by the client</small>")
  expect described(source, none) == html
  expect described(source, :response) == "object"
}

test "a fixed field is in both sides' tables" {
  html = described(`{ fixed a: int, fixed b?: int }`, each(Side.all))
  expect html.contains("<code>a</code> <small>required, can't be changed</small>")
  expect html.contains("<code>b</code> <small>optional, can't be changed</small>")
}

test "a table adds that a field is deprecated to whatever else it says" {
  mark = each("", "server", "client", "fixed")
  field = "{mark} a{each("", "?")}: int"
  side: Side? = each(none, some(:request), some(:response))
  expect described("\{ deprecated {field} }", side)
    == described("\{ {field} }", side).replace("</small>", ", deprecated</small>")
}

test "the author's text is never markup" {
  expect paragraphs("a <b>\nc\n\nd").text() == "<p>a &lt;b&gt;\nc</p>\n<p>d</p>\n"
  expect not described(`{ "<script>": "<script>" }`).contains("<script>")
}

test "a fuller example that adds nothing isn't repeated" {
  smallest = Sample { purpose: :smallest, text: "1" }
  expect figures([smallest, Sample { purpose: :fuller, text: "1" }]).text().count("<pre>") == 1
  expect figures([smallest, Sample { purpose: :fuller, text: "2" }]).text().count("<pre>") == 2
}
