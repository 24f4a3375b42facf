import ./problems { Invalid, Problem }

// Returns each command's words, as a shell would read them, with any JSON on one line.
fn commands(source: Str, address: Str = "http://s") -> List<Text> {
  reference = Reference("service \"S\" at \"{address}\" {source}")
  request_samples(reference, reference.service.operations[0]).map(sample => {
    words = shlex.split(sample.text) else panic("a quote is left open")
    words.map(word => word.lines().map(line => line.trim()).join("")).join("|")
  })
}

test "parameters go in the path, the query and the headers" {
  source = `
    operation a GET "/a/{id}" {
      path id: text e.g. "x/y z"
      query n: int(5..), query "a&b"?: list of V
      header Key: text e.g. "it's $(secret)", header Empty?: ""
    }
    variant V { p, q }
    `
  expect commands(source) == [
    "curl|http://s/a/x%2Fy%20z?n=5|-H|Key: it's $(secret)",
    "curl|http://s/a/x%2Fy%20z?n=5&a%26b=p&a%26b=q|-H|Key: it's $(secret)|-H|Empty;",
  ]
}

test "the fuller request has each parameter, even if two have the same type" {
  source = `operation a GET "/" { query with?: Ids, query without?: Ids } type Ids = list of int`
  expect commands(source) == ["curl|http://s/", "curl|http://s/?with=1&without=1"]
}

test "a body lacks what the server sets, and has a request for each alternative" {
  source = `operation a PUT "/" { request: V } variant V { p: { server id: int, n?: int }, q }`
  start = "curl|-X|PUT|http://s/|-H|Content-Type: application/json|--data|"
  expect commands(source)
    == [`"q"`, `{"p": {"n": 1}}`, `{"p": {"n": 1}}`, `"q"`].map(body => start + body)
}

test "curl is told the method whenever it would guess wrong" {
  expect commands(`operation a HEAD "/" {}`)[0] == "curl|--head|http://s/"
  expect commands(`operation a DELETE "/" {}`)[0] == "curl|-X|DELETE|http://s/"
  expect commands(`operation a GET "/" { request: int }`)[0].starts_with("curl|-X|GET|")
}

test "the author's own content type replaces the usual one" {
  expect commands(`operation a PATCH "/" { header content-type: "a/b+json", request: int }`)[0]
    == "curl|-X|PATCH|http://s/|-H|content-type: a/b+json|--data|1"
}

test "a header that only looks blank is sent" {
  expect commands("operation a GET \"/\" \{ header Y: text(1..1) e.g. \"\u{a0}\" }")[0]
    == "curl|http://s/|-H|Y: \u{a0}"
}

test "an optional header is always given, if leaving it out would send another value" {
  name = each("Accept", "user-agent", "Host", "Content-Type")
  smallest = commands("operation a PUT \"/\" \{ header {name}?: \"a+json\", request: int }")[0]
  expect smallest.contains("|-H|{name}: a+json|") and smallest.count("{name}:") == 1
  expect commands(`operation a GET "/" { header Content-Type?: "a", query host?: int }`)[0]
    == "curl|http://s/"
}

test "an optional Authorization is always given, if curl would make one from the address" {
  source = `operation a GET "/" { header Authorization?: "key" }`
  expect commands(source, "http://ann:pw@s")[0] == "curl|http://ann:pw@s/|-H|Authorization: key"
  expect commands(source, "http://s/@ann")[0] == "curl|http://s/@ann/"
}

fn put_with(header: Str) -> Text {
  "operation a PUT \"/\" \{ header {header}, request: int } type Media = Any type Any = text"
}

test "a Content-Type that may be any text is application/json" {
  header = "Content-Type{each("", "?")}: {each("text", "Media")}"
  expect commands(put_with(header))
    .all(command => command == "curl|-X|PUT|http://s/|-H|Content-Type: application/json|--data|1")
}

test "JSON isn't sent as something else" {
  expect commands(put_with(`Content-Type: "text/csv"`)) fails Invalid {
    problems: [
      Problem {
        offset: 48,
        message: "Content-Type needs a sample that's a JSON Content-Type: application/json, or one that ends in +json",
      },
    ],
  }
}

test "any other Content-Type is judged by the value that's sent" {
  refused = each("text(0..)", "text(..99)", `text e.g. "example Content-Type"`, "int", "url", "V")
  expect commands(
    "{put_with("Content-Type: {refused}")} variant V \{ csv, \"a+json\" }"
  ) fails Invalid { .. }
  expect commands("{put_with("Content-Type: V")} variant V \{ \"a+json\", csv }")
    .all(command => command.contains("|Content-Type: a+json|"))
}

test "a Content-Type that labels no body is like any other parameter" {
  expect commands(`operation a GET "/" { header Content-Type: text }`)[0]
    == "curl|http://s/|-H|Content-Type: example Content-Type"
  expect commands(`operation a PUT "/" { query Content-Type: text, request: int }`)[0]
    .contains("?Content-Type=example%20Content-Type|-H|Content-Type: application/json|")
}

test "an Accept or a Host that may be any text has a real value" {
  source = `
    type Media = text
    operation count GET "/books" { header accept: Media, header Host?: text, response 200: int }
    `
  address = "https://ann:pw@api.shop.example:8443/v1"
  expect commands(source, address).all(command => {
    command == "curl|{address}/books|-H|accept: application/json|-H|Host: api.shop.example:8443"
  })
}

test "a Host is the address's host and port, as they're written" {
  host = each("s", "API.Shop-1.example", "10.0.0.1", "[::1]") + each("", ":80", ":443", ":08443")
  start = each("http://", "https://") + each("", "@", "ann@", "ann:p%40w@")
  address = start + host + each("", "/", "/v1", "/@ann:1//b")
  expect commands(`operation a GET "/" { header Host: text }`, address)
    .all(command => command.ends_with("|-H|Host: {host}"))
}

test "an Accept or a Host only gets a real value if it may be any text" {
  (name, real) = each(
    ("Accept", "application/json"),
    ("aCCEPT", "application/json"),
    ("Host", "s"),
    ("hOST", "s"),
  )
  (shape, sent) = each(
    ("text", real),
    ("Media", real),
    ("text(0..)", "example {name}"),
    (`text e.g. "own"`, "own"),
    (`"own"`, "own"),
    ("int", "1"),
  )
  header = "{name}{each("", "?")}: {shape}"
  source = put_with(header).replace(", request: int", each("", ", request: int"))
  expect commands(source)
    .all(command => command.split('|').has("{name}: {sent}") and command.count("{name}:") == 1)
}

test "nothing else is sent as if it were an Accept or a Host" {
  expect commands(`operation a GET "/" { query Accept: text, query Host: text }`)[0]
    == "curl|http://s/?Accept=example%20Accept&Host=example%20Host"
  expect commands(`operation a GET "/" { header X-Host: text, header Accept-Language: text }`)[0]
    == "curl|http://s/|-H|X-Host: example X-Host|-H|Accept-Language: example Accept-Language"
}
