import ./own_pages { could_name_a_page, original_name }

const source = `
  operation add POST "/notes" { request: Note, response 201: Note, response 400 }
  type Note = { server id: int, color?: Color }
  variant Color { red, green }
  `

fn html_of(name: Str) -> Text {
  (pages_of(Reference(source)).first_where(page => page.name == name)
    else panic("no such page")).html
}

// Returns what's under a heading, with no white space.
fn section(page: Str, title: Str) -> Text {
  html = html_of(page)
  rest = html.cut_text("<h2>{title}</h2>").1 else panic("no such heading")
  rest.cut_text("<h2>").0.words().list().join("").replace("&quot;", "\"")
}

test "there's an index, which links to a page for each operation and type" {
  names = pages_of(Reference(source)).map(page => page.name)
  expect names == ["index.html", "operation-add.html", "type-Note.html", "type-Color.html"]
  expect names[1..].all(name => html_of("index.html").contains("href='{name}'"))
  expect names.all(name => could_name_a_page(name) and original_name(html_of(name)) == name)
}

test "only a response has what the server sets" {
  request =
    each(section("operation-add.html", "Request"), section("type-Note.html", "In a request"))
  expect request.contains(`{"color":"red"}`) and not request.contains(`"id"`)

  response =
    each(section("operation-add.html", "Response 201"), section("type-Note.html", "In a response"))
  expect response.contains(`<pre>{"id":1}</pre>`)
    and response.contains(`<pre>{"id":1,"color":"red"}</pre>`)
}

test "a variant's page shows each alternative" {
  color = each("red", "green")
  expect section("type-Color.html", "Examples")
    .contains("{color}</figcaption><pre>\"{color}\"</pre>")
}

test "a type's page links to its users" {
  expect section("type-Color.html", "Used by")
    .contains("'type-Note.html'>Note</a></th><td>fieldcolor")
  expect section("type-Note.html", "Used by").count("operation-add.html") == 2
}

test "an example that can't be written is reported at its type" {
  expect pages_of(Reference("type A = list(99999999..) of list(99999999..) of int")) fails Invalid {
    problems: [
      Problem {
        offset: 5,
        message: "an example for A is too large: the limit is 100,000 JSON values",
      },
    ],
  }
}

// Each has a member, at @, that a request could hold.
const places_of_members = [
  `type T = { a: int, @ }`,
  `type T = list(1..) of { a?: { @ } }`,
  `variant T { a, @ }`,
  `variant T { a: { @ } }`,
  `variant T by kind { @, a }`,
  `variant T by kind { a: { @ } }`,
  `type T = int operation get GET "/" { query @ }`,
  `type T = int operation get GET "/" { @ }`,
]

test "what's marked as the server's is in no request, or else the description is refused" {
  name = each("secret", `"secret"`, "2-secret")
  member = "server{each(" ", "\t ")}{name}{each("", ": int", `?: {}`, `: {}`)}"
  description = each(places_of_members).replace("@", member)
  pages = pages_of(Reference(description + ` operation put PUT "/" { request: T }`)) catch _ {
    return
  }

  for page in pages.filter(page => page.name.starts_with("operation-")) {
    expect not page.html.contains("secret") and not page.html.contains("server")
  }
}

test "what's marked as the client's is in no response, or else the description is refused" {
  member = "client {each("secret", `"secret"`)}{each("", ": int", `?: {}`, `: {}`)}"
  description = each(places_of_members).replace("@", member)
  pages = pages_of(Reference(description + ` operation put PUT "/" { response 200: T }`)) catch _ {
    return
  }

  for page in pages.filter(page => page.name.starts_with("operation-")) {
    expect not page.html.contains("secret") and not page.html.contains("client")
  }
}

test "a type's page lists all its fields, however deep" {
  frame = each(`type T = { @ }`, `type T = list of { a: { @ } }`, `variant T { a: { @ } }`)
  pages = pages_of(Reference(frame.replace("@", "server s: int, client c: int, fixed f: int")))
  expect ["s", "c", "f"].all(name => pages[1].html.contains("<code>{name}</code>"))
}

test "a patch's page lists what it may set, and only its own name is used by it" {
  pages = pages_of(Reference(`
    operation change PATCH "/" { request: patch of Task }
    type Task = Job
    type Job = {
      server id: int, fixed kind: int
      /// Who pays.
      client payer: { fixed name: Name, server since: date }
    }
    type Name = text
    `))
  expect pages[1].html.contains("""
    <div>patch of <a href='type-Task.html'>Task</a>: an object with at least one of these fields
    <table>
    <tr><th scope='row'><code>payer</code> <small>optional, only sent by the client</small></th><td>object
    <table>
    <tr><th scope='row'><code>name</code> <small>required, can't be changed</small></th><td><a href='type-Name.html'>Name</a></td></tr>
    </table>
    <p>Who pays.</p>
    </td></tr>
    </table>
    </div>
    """)
  expect pages.filter(page => page.html.contains("operation-change.html")).map(page => page.name)
    == ["index.html", "type-Task.html"]
}

test "a deprecated field is listed wherever it's written, and counts as a use of its type" {
  frame = each(
    `type T = { @ }`,
    `type T = list of nullable { a: { @ } }`,
    `variant T { a: { @ } }`,
    `variant T by kind { a: { @ } }`,
    `operation a PUT "/" { request: { @ } }`,
    `operation a GET "/" { response 200: { @ } }`,
    `operation a PATCH "/" { request: patch of T } type T = { n: int, @ }`,
  )
  pages = pages_of(Reference(frame.replace("@", "deprecated nick?: Name") + " type Name = text"))
  expect pages[1].html.contains("<code>nick</code> <small>optional, deprecated</small>")
  expect pages[pages.size - 1].html.contains("nick</td>")
}
