// Each feature of a description, from the command line to the report or the pages.
import server/scenarios { CommandResult, read_file, run_command, write_file }
import ./main { saved, with_tool }

// Returns the JSON of each example on the page, with no white space.
fn bodies_on(page: Str) -> List<Text> {
  html = saved("site/{page}")
  html.split_text("<pre>").list()[1..].map(rest => {
    text = rest.cut_text("</pre>").0.replace("&quot;", "\"").replace("&#39;", "")
    (text.cut_text("--data").1 else text).words().list().join("")
  })
}

// --- Mistakes ---

// Each description, and the start of its report.
const mistakes = [
  (`type Many = list(100000..) of int`, "1:6: an example for Many is too large"),
  (`type Long = text(1000001..)`, "1:13: a text in Long is too large"),
  (`variant Stock { in stock, sold out }`, "1:20: expected a comma"),
  (
    `operation upload POST "/" { header Content-Type: "text/csv", request: {} }`,
    "1:29: Content-Type",
  ),
  (`operation remove DELETE "/" { response 204: { a: int } }`, "1:31: a 204 response"),
  ("type {"A".repeat(201)} = int", "1:6: this name is too long"),
  (
    `type Egg = { client hen: Hen } type Hen = { egg: Egg }`,
    "1:6: Egg has no finite value, because of the loop Egg.hen -> Hen.egg -> Egg",
  ),
  (
    `
      operation change PATCH "/shape" { request: patch of Shape, response 204 }
      variant Shape by kind { circle: { radius: number }, dot }
      `,
    "1:53: a patch needs a record",
  ),
  (
    `
      operation change PATCH "/r" { request: patch of Receipt, response 204 }
      type Receipt = { server id: uuid, fixed total: int }
      `,
    "1:49: a patch of Receipt has nothing to set",
  ),
  (
    `
      operation find GET "/notes" { query labels?: list of Tag, response 204 }
      type Tag = nullable text
      `,
    "1:31: labels can't be null",
  ),
  (`type Key = { server client secret: text }`, "1:21: a field can only have one mark"),
  (`type User = { name: text, deprecated home?: Address }`, "1:45: there's no type named Address"),
  (
    `type Key = { id: int, deprecated server client secret?: text }`,
    "1:41: a field can only have one mark",
  ),
  (`type User = { name: text, server deprecated karma?: int }`, "1:34: deprecated goes before"),
  (
    `operation find GET "/notes" { query deprecated page?: int, response 204 }`,
    "1:37: a parameter can't be deprecated",
  ),
  (`type Old = { deprecated a?: text(1000001..) }`, "1:29: a text in Old is too large"),
  (`type Old = { deprecated a: Old }`, "1:6: Old has no finite value"),
  ("type User = \{\n  id: uuid server\n  name: text\n}\n", "2:12: server goes before"),
  (
    `variant Step { again: Step, out: Wall } type Wall = { bricks: list(1..) of Wall }`,
    "1:9: Step has no finite value, because Step.out leads into the loop that's shown for Wall, "
      + "and no other alternative ends",
  ),
  (`type Day = date e.g. "2023-02-29"`, "1:22: this sample isn't a value of its type"),
  (
    `
      type Rows = list(100000..) of int
      operation find GET "/rows" { query id?: Rows, response 204 }
      `,
    "2:11: an example for find is too large",
  ),
  (
    `operation put PUT "/rows" { header content-length: int, request: int }`,
    "1:29: content-length can't be a parameter",
  ),
]

test "a mistake saves nothing, and is the same with or without a folder" with scenarios {
  with_tool(() => {
    (description, report) = each(mistakes)
    write_file("a", description)
    refused = run_command("a")
    expect refused.exit_code == 1
      and refused.stdout == ""
      and refused.stderr.starts_with("a:{report}")
    expect run_command("a -o site") == refused and read_file("site/index.html") is none
  })
}

test "what only comes close to those mistakes gets its pages" with scenarios {
  with_tool(() => {
    write_file(
      "a",
      `
        variant Stock {
          "in stock"
          "sold out", unknown
        }
        type Row = { a: int b: Stock }
        operation change PATCH "/rows" {
          header Content-Type: "application/merge-patch+JSON; charset=utf-8"
          request: Row
          response 204
        }
        operation add POST "/rows" { header Content-Type: text, request: Row, response 201: Row }
        operation probe HEAD "/rows" { header Content-Type: "text/csv", response 200 }
        `,
    )
    expect run_command("a --out site") == CommandResult { stdout: "Wrote 6 pages to site\n" }
  })
}

test "a type with no finite value is reported, and the old pages stay" with scenarios {
  with_tool(() => {
    expect run_command("a -o site").exit_code == 0
    before = read_file("site/index.html")
    write_file("a", `type Egg = { hen: Hen }` + "\n" + `type Hen = { egg: Egg }`)
    expect run_command("a -o site") == CommandResult {
      exit_code: 1,
      stderr: """
        a:1:6: Egg has no finite value, because of the loop Egg.hen -> Hen.egg -> Egg
        a:2:6: Hen has no finite value, because Hen.egg leads into the loop that's shown for Egg

        """,
    }

    expect read_file("site/index.html") == before
  })
}

test "loops that end on each side, or in null, are no mistake" with scenarios {
  with_tool(() => {
    write_file(
      "a",
      `
        type Egg = { client hen: Hen }
        type Hen = { server egg: Egg }
        type Node = { next: nullable Node }
        type Tree = list(1..) of nullable Tree
        type Nothing = nullable Nothing
        `,
    )
    expect run_command("a") == CommandResult { stdout: "No problems found\n" }
  })
}

// --- Marks, null and patches ---

test "one record serves for creating, reading and changing a resource" with scenarios {
  with_tool(() => {
    write_file(
      "a",
      `
        type User = { server id: uuid, fixed login: text, client password: text, bio: nullable text }
        operation addUser POST "/users" { request: User, response 201: User }
        operation changeUser PATCH "/me" { request: patch of User, response 200: User }
        `,
    )
    expect run_command("a --out site") == CommandResult { stdout: "Wrote 4 pages to site\n" }

    id = `"id":"3f2b8c1e-7a4d-4e9b-9c56-0d1e2f3a4b5c"`
    login = `"login":"examplelogin"`
    password = `"password":"examplepassword"`
    (no_bio, bio) = (`"bio":null`, `"bio":"examplebio"`)
    responses: List<Text> = ["\{{id},{login},{no_bio}}", "\{{id},{login},{bio}}"]
    expect bodies_on("operation-addUser.html")
      == ["\{{login},{password},{no_bio}}", "\{{login},{password},{bio}}"] + responses
    expect bodies_on("operation-changeUser.html")
      == ["\{{password}}", "\{{password},{bio}}"] + responses
  })
}

test "fields and alternatives may be named after marks, null and patches" with scenarios {
  with_tool(() => {
    write_file(
      "a",
      `
        variant Rate { client, fixed, nullable, patch }
        type Job = {
          client: text, fixed?: bool
          client patch: nullable list of nullable int, fixed nullable: Rate
        }
        type Task = Job
        operation change POST "/job" {
          header Content-Type: "application/merge-patch+json"
          request: patch of Task
          response 200: nullable Job
        }
        `,
    )
    expect run_command("a --out site") == CommandResult { stdout: "Wrote 5 pages to site\n" }
  })
}

// --- Deprecated fields ---

test "deprecated fields are in the tables, and not in the examples" with scenarios {
  with_tool(() => {
    write_file(
      "a",
      `
        type User = {
          server id: uuid, name: text, deprecated nick?: text, deprecated server karma?: int
        }
        operation addUser POST "/users" { request: User, response 201: User }
        operation changeUser PATCH "/me" { request: patch of User, response 200: User }
        `,
    )
    expect run_command("a --out site") == CommandResult { stdout: "Wrote 4 pages to site\n" }

    request = `{"name":"examplename"}`
    response = `{"id":"3f2b8c1e-7a4d-4e9b-9c56-0d1e2f3a4b5c","name":"examplename"}`
    for page in ["type-User.html", "operation-addUser.html", "operation-changeUser.html"] {
      expect bodies_on(page) == [request, response]
    }

    nick = "<code>nick</code> <small>optional, deprecated</small>"
    karma = "<code>karma</code> <small>optional, set by the server, deprecated</small>"
    expect read_file("site/type-User.html") is some(own)
      and own.contains(nick)
      and own.contains(karma)
    expect read_file("site/operation-changeUser.html") is some(patch) and patch.contains(nick)
  })
}

test "a deprecated field that's left out may be over the limits" with scenarios {
  with_tool(() => {
    write_file(
      "a",
      `
        type Report = { title: text, deprecated rows?: list(100000..) of int }
        type Shelf = { reports: list of Report }
        operation change PATCH "/report" { request: patch of Report, response 200: Shelf }
        `,
    )
    expect run_command("a") == CommandResult { stdout: "No problems found\n" }
  })
}

test "an alternative's field, and one that's written in place, may be deprecated" with scenarios {
  with_tool(() => {
    write_file(
      "a",
      `
        variant Shape by kind { circle: { radius: number, deprecated fixed "old size"?: int }, dot }
        operation draw POST "/shapes" {
          request: { shape: Shape, deprecated client pen?: text }, response 204
        }
        `,
    )
    expect run_command("a --out site") == CommandResult { stdout: "Wrote 3 pages to site\n" }

    (dot, circle) = (`{"kind":"dot"}`, `{"kind":"circle","radius":1.5}`)
    expect bodies_on("type-Shape.html") == [dot, circle, circle, dot]
    expect bodies_on("operation-draw.html") == ["\{\"shape\":{dot}}", "\{\"shape\":{circle}}"]
  })
}

test "fields, alternatives and types may be named deprecated" with scenarios {
  with_tool(() => {
    write_file(
      "a",
      `
        variant deprecated { active, deprecated }
        type Plan = { deprecated: bool }
        type Offer = { server deprecated?: deprecated }
        type Deal = { id: int, deprecated deprecated?: bool }
        `,
    )
    expect run_command("a") == CommandResult { stdout: "No problems found\n" }
  })
}
