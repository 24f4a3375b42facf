// These tests run the real main on a simulated machine.
import tasks
import server/scenarios {
  CommandResult, check_concurrent, main_host, read_file, run_command, set_disk_fault, write_file,
}

const notes = `
  service "Notes" at "https://notes.example"
  /// Adds a note.
  operation add POST "/{book}" {
    path book: text(1..9) e.g. "a", query colors?: list(..2) of Color, header Key: uuid
    request: Note, response 201: Note
  }
  type Note = { server id: int(1..), weight?: number(0..0.5), parent: Parent }
  variant Parent by kind { note: { note: Note }, top }
  variant Color { red, green }
  `

fn with_tool(scene: fn()) {
  scenarios.run(
    main,
    autostart: false,
    files: [("notes", notes), ("a", "type A = int"), ("b", "type B = int")],
    scene,
  )
}

test "it writes the pages, or with no folder only checks" with scenarios {
  with_tool(() => {
    expect run_command("notes") == CommandResult { stdout: "No problems found\n" }
    expect run_command("notes --out site") == CommandResult { stdout: "Wrote 5 pages to site\n" }
    expect read_file("site/operation-add.html") is some(html) and html.contains("curl -X POST")
    expect run_command("--help").stdout.contains("usage")
  })
}

test "an empty description, and one with a byte-order mark, are valid" with scenarios {
  with_tool(() => {
    write_file("odd", each("", "\u{feff}type A = int"))
    expect run_command("odd").exit_code == 0
  })
}

test "a type with no finite value is reported, and the old pages stay" with scenarios {
  with_tool(() => {
    expect run_command("a -o site").exit_code == 0
    before = read_file("site/index.html")
    write_file("a", `type Egg = { hen: Hen }` + "\n" + `type Hen = { egg: Egg }`)
    expect run_command("a -o site") == CommandResult {
      exit_code: 1,
      stderr: """
        a:1:6: Egg has no finite value, because of the loop Egg.hen -> Hen.egg -> Egg
        a:2:6: Hen has no finite value, because Hen.egg leads into the loop that's shown for Egg

        """,
    }

    expect read_file("site/index.html") == before
  })
}

// Each description, and the start of its report.
const mistakes = [
  (`type Many = list(100000..) of int`, "1:6: an example for Many is too large"),
  (`type Long = text(1000001..)`, "1:13: a text in Long is too large"),
  (`variant Stock { in stock, sold out }`, "1:20: expected a comma"),
  (
    `operation upload POST "/" { header Content-Type: "text/csv", request: {} }`,
    "1:29: Content-Type",
  ),
  (`operation remove DELETE "/" { response 204: { a: int } }`, "1:31: a 204 response"),
  ("type {"A".repeat(201)} = int", "1:6: this name is too long"),
  (
    `type Egg = { client hen: Hen } type Hen = { egg: Egg }`,
    "1:6: Egg has no finite value, because of the loop Egg.hen -> Hen.egg -> Egg",
  ),
  (
    `
      operation change PATCH "/shape" { request: patch of Shape, response 204 }
      variant Shape by kind { circle: { radius: number }, dot }
      `,
    "1:53: a patch needs a record",
  ),
  (
    `
      operation change PATCH "/r" { request: patch of Receipt, response 204 }
      type Receipt = { server id: uuid, fixed total: int }
      `,
    "1:49: a patch of Receipt has nothing to set",
  ),
  (
    `
      operation find GET "/notes" { query labels?: list of Tag, response 204 }
      type Tag = nullable text
      `,
    "1:31: labels can't be null",
  ),
  (`type Key = { server client secret: text }`, "1:21: a field can only have one mark"),
  (`type User = { name: text, deprecated home?: Address }`, "1:45: there's no type named Address"),
  (
    `type Key = { id: int, deprecated server client secret?: text }`,
    "1:41: a field can only have one mark",
  ),
  (`type User = { name: text, server deprecated karma?: int }`, "1:34: deprecated goes before"),
  (
    `operation find GET "/notes" { query deprecated page?: int, response 204 }`,
    "1:37: a parameter can't be deprecated",
  ),
  (`type Old = { deprecated a?: text(1000001..) }`, "1:29: a text in Old is too large"),
  (`type Old = { deprecated a: Old }`, "1:6: Old has no finite value"),
  ("type User = \{\n  id: uuid server\n  name: text\n}\n", "2:12: server goes before"),
]

test "a mistake saves nothing, and is the same with or without a folder" with scenarios {
  with_tool(() => {
    (description, report) = each(mistakes)
    write_file("a", description)
    refused = run_command("a")
    expect refused.exit_code == 1
      and refused.stdout == ""
      and refused.stderr.starts_with("a:{report}")
    expect run_command("a -o site") == refused and read_file("site/index.html") is none
  })
}

test "what only comes close to those mistakes gets its pages" with scenarios {
  with_tool(() => {
    write_file(
      "a",
      `
        variant Stock {
          "in stock"
          "sold out", unknown
        }
        type Row = { a: int b: Stock }
        operation change PATCH "/rows" {
          header Content-Type: "application/merge-patch+JSON; charset=utf-8"
          request: Row
          response 204
        }
        operation add POST "/rows" { header Content-Type: text, request: Row, response 201: Row }
        operation probe HEAD "/rows" { header Content-Type: "text/csv", response 200 }
        `,
    )
    expect run_command("a --out site") == CommandResult { stdout: "Wrote 6 pages to site\n" }
  })
}

// Returns the JSON of each example on the page, with no white space.
fn bodies_on(page: Str) -> List<Text> {
  html = read_file("site/{page}") else panic("it was just written")
  html.split_text("<pre>").list()[1..].map(rest => {
    text = rest.cut_text("</pre>").0.replace("&quot;", "\"").replace("&#39;", "")
    (text.cut_text("--data").1 else text).words().list().join("")
  })
}

test "one record serves for creating, reading and changing a resource" with scenarios {
  with_tool(() => {
    write_file(
      "a",
      `
        type User = { server id: uuid, fixed login: text, client password: text, bio: nullable text }
        operation addUser POST "/users" { request: User, response 201: User }
        operation changeUser PATCH "/me" { request: patch of User, response 200: User }
        `,
    )
    expect run_command("a --out site") == CommandResult { stdout: "Wrote 4 pages to site\n" }

    id = `"id":"3f2b8c1e-7a4d-4e9b-9c56-0d1e2f3a4b5c"`
    login = `"login":"examplelogin"`
    password = `"password":"examplepassword"`
    (no_bio, bio) = (`"bio":null`, `"bio":"examplebio"`)
    responses: List<Text> = ["\{{id},{login},{no_bio}}", "\{{id},{login},{bio}}"]
    expect bodies_on("operation-addUser.html")
      == ["\{{login},{password},{no_bio}}", "\{{login},{password},{bio}}"] + responses
    expect bodies_on("operation-changeUser.html")
      == ["\{{password}}", "\{{password},{bio}}"] + responses
  })
}

test "loops that end on each side, or in null, are no mistake" with scenarios {
  with_tool(() => {
    write_file(
      "a",
      `
        type Egg = { client hen: Hen }
        type Hen = { server egg: Egg }
        type Node = { next: nullable Node }
        type Tree = list(1..) of nullable Tree
        type Nothing = nullable Nothing
        `,
    )
    expect run_command("a") == CommandResult { stdout: "No problems found\n" }
  })
}

test "fields and alternatives may be named after marks, null and patches" with scenarios {
  with_tool(() => {
    write_file(
      "a",
      `
        variant Rate { client, fixed, nullable, patch }
        type Job = {
          client: text, fixed?: bool
          client patch: nullable list of nullable int, fixed nullable: Rate
        }
        type Task = Job
        operation change POST "/job" {
          header Content-Type: "application/merge-patch+json"
          request: patch of Task
          response 200: nullable Job
        }
        `,
    )
    expect run_command("a --out site") == CommandResult { stdout: "Wrote 5 pages to site\n" }
  })
}

test "deprecated fields are in the tables, and not in the examples" with scenarios {
  with_tool(() => {
    write_file(
      "a",
      `
        type User = {
          server id: uuid, name: text, deprecated nick?: text, deprecated server karma?: int
        }
        operation addUser POST "/users" { request: User, response 201: User }
        operation changeUser PATCH "/me" { request: patch of User, response 200: User }
        `,
    )
    expect run_command("a --out site") == CommandResult { stdout: "Wrote 4 pages to site\n" }

    request = `{"name":"examplename"}`
    response = `{"id":"3f2b8c1e-7a4d-4e9b-9c56-0d1e2f3a4b5c","name":"examplename"}`
    for page in ["type-User.html", "operation-addUser.html", "operation-changeUser.html"] {
      expect bodies_on(page) == [request, response]
    }

    nick = "<code>nick</code> <small>optional, deprecated</small>"
    karma = "<code>karma</code> <small>optional, set by the server, deprecated</small>"
    expect read_file("site/type-User.html") is some(own)
      and own.contains(nick)
      and own.contains(karma)
    expect read_file("site/operation-changeUser.html") is some(patch) and patch.contains(nick)
  })
}

test "a deprecated field that's left out may be over the limits" with scenarios {
  with_tool(() => {
    write_file(
      "a",
      `
        type Report = { title: text, deprecated rows?: list(100000..) of int }
        type Shelf = { reports: list of Report }
        operation change PATCH "/report" { request: patch of Report, response 200: Shelf }
        `,
    )
    expect run_command("a") == CommandResult { stdout: "No problems found\n" }
  })
}

test "an alternative's field, and one that's written in place, may be deprecated" with scenarios {
  with_tool(() => {
    write_file(
      "a",
      `
        variant Shape by kind { circle: { radius: number, deprecated fixed "old size"?: int }, dot }
        operation draw POST "/shapes" {
          request: { shape: Shape, deprecated client pen?: text }, response 204
        }
        `,
    )
    expect run_command("a --out site") == CommandResult { stdout: "Wrote 3 pages to site\n" }

    (dot, circle) = (`{"kind":"dot"}`, `{"kind":"circle","radius":1.5}`)
    expect bodies_on("type-Shape.html") == [dot, circle, circle, dot]
    expect bodies_on("operation-draw.html") == ["\{\"shape\":{dot}}", "\{\"shape\":{circle}}"]
  })
}

test "fields, alternatives and types may be named deprecated" with scenarios {
  with_tool(() => {
    write_file(
      "a",
      `
        variant deprecated { active, deprecated }
        type Plan = { deprecated: bool }
        type Offer = { server deprecated?: deprecated }
        type Deal = { id: int, deprecated deprecated?: bool }
        `,
    )
    expect run_command("a") == CommandResult { stdout: "No problems found\n" }
  })
}

test "a description that can't be read" with scenarios {
  with_tool(() => {
    expect run_command("x")
      == CommandResult { exit_code: 2, stderr: "refpages: \"x\": no such file or folder\n" }
  })
}

test "a removed type's page goes, and other people's files stay" with scenarios {
  with_tool(() => {
    expect run_command("a -o site").exit_code == 0
    page = read_file("site/type-A.html") else panic("it was just written")
    write_file("site/my-copy.html", page)
    write_file("site/type-Mine.html", "mine")
    expect run_command("b -o site").exit_code == 0
    expect read_file("site/type-A.html") is none
    expect read_file("site/my-copy.html") == page and read_file("site/type-Mine.html") == "mine"
  })
}

test "a copy of a page is kept" with scenarios {
  with_tool(() => {
    expect run_command("a -o site").exit_code == 0
    page = read_file("site/type-A.html") else panic("it was just written")
    write_file("site/type-A-v1.html", page + "My notes on the first version")
    expect run_command("a -o site").exit_code == 0
    expect read_file("site/type-A-v1.html") is not none
  })
}

test "a copy is kept if its name only differs in case, or in being an operation's" with scenarios {
  with_tool(() => {
    expect run_command("notes -o site").exit_code == 0
    page = read_file("site/type-Note.html") else panic("it was just written")
    kept = each("site/operation-Note.html", "site/type-note.html")
    write_file(kept, page)
    expect run_command("notes -o site").exit_code == 0
    expect read_file(kept) == page
  })
}

// What people, and their file managers, add to the name of a copy.
table Ending | text: Str {
  copied     | " copy"
  dashed     | " - Copy"
  numbered   | "2"
  backup     | ".bak"
  version    | "-v1"
}

type Endings = List<Ending> where 1 <= it.size <= 2

test "a run leaves every copy of every page as it was" (endings: Endings) with scenarios {
  with_tool(() => {
    expect run_command("notes -o site").exit_code == 0
    stem = each("index", "operation-add", "type-Note", "type-Color")
    page = read_file("site/{stem}.html") else panic("it was just written")
    kept = "site/{stem}{endings.map(ending => ending.text).join("")}.html"
    write_file(kept, page)
    for description in ["notes", "b"] {
      expect run_command("{description} -o site").exit_code == 0
      expect read_file(kept) == page
    }
  })
}

// Each has one page besides the index. The first one's title and text look like an operation's.
const single_pages = [
  (
    "type-Ab.html",
    "service \"ab - Ab\" at \"http://a\"\n/// <code><b>GET</b> /</code>\ntype Ab = int",
  ),
  ("type-ab.html", `variant ab { c }`),
  ("operation-Ab.html", `operation Ab GET "/" {}`),
  ("operation-ab.html", `operation ab GET "/" {}`),
]

test "a page that's copied to another page's name is never replaced or removed" with scenarios {
  with_tool(() => {
    (first_page, first) = each(single_pages)
    (next_page, next) = each(single_pages)
    original = each(first_page, "index.html")
    kept =
      each("index.html", "type-Ab.html", "type-ab.html", "operation-Ab.html", "operation-ab.html")
    if kept == original { return }

    write_file("a", first)
    expect run_command("a -o site").exit_code == 0
    page = read_file("site/{original}") else panic("it was just written")
    write_file("site/{kept}", page)
    write_file("a", next)
    is_in_the_way = kept == next_page or kept == "index.html"
    expect run_command("a -o site").exit_code == if is_in_the_way { 3 } else { 0 }
    expect read_file("site/{kept}") == page
  })
}

test "any page gives way to any other, on both kinds of disk" with scenarios {
  with_tool(() => {
    ignores_case = each(false, true)
    main_host().edit_disk(disk => disk.ignores_case = ignores_case)
    (first_page, first) = each(single_pages)
    (next_page, next) = each(single_pages)
    write_file("a", first)
    write_file("b", next)
    expect ["a -o site", "b -o site", "b -o fresh"].all(line => run_command(line).exit_code == 0)
    for name in ["index.html", first_page, next_page] {
      expect read_file("site/{name}") == read_file("fresh/{name}")
    }
  })
}

fn kept_note(path: Str) -> Text { "refpages: kept {path}, since it may have been edited\n" }

test "a page that began as a copy, and was retitled to match its name, is kept" with scenarios {
  with_tool(() => {
    write_file("a", `type Book = { title: text }`)
    expect run_command("a -o site").exit_code == 0
    book = read_file("site/type-Book.html") else panic("it was just written")
    webhook = book.replace("Book", "Webhook")
    write_file("site/type-Webhook.html", webhook)
    run = run_command("a -o site")
    expect read_file("site/type-Webhook.html") == webhook
    expect run == CommandResult {
      stdout: "Wrote 2 pages to site\n",
      stderr: kept_note("site/type-Webhook.html"),
    }
  })
}

// Pages began like this before they had a checksum.
const page_without_checksum = """
  <!doctype html>
  <!-- Written by refpages, whose next run replaces or removes this file. -->
  <html lang="en">
  <head>
  <meta charset="utf-8">
  <meta name="viewport" content="width=device-width, initial-scale=1">
  <title>B - API</title>
  </head>
  <body>
  <nav><a href='index.html'>API</a></nav>
  <h1>B</h1>
  <h2>Used by</h2>
  <p>No operation or type.</p>
  </body>
  </html>

  """

test "an earlier version's page is kept, unless its type exists" with scenarios {
  with_tool(() => {
    write_file("site/type-B.html", page_without_checksum)
    expect run_command("a -o site")
      == CommandResult { stdout: "Wrote 2 pages to site\n", stderr: kept_note("site/type-B.html") }
    expect read_file("site/type-B.html") == page_without_checksum

    expect run_command("b -o site") == CommandResult { stdout: "Wrote 2 pages to site\n" }
    expect read_file("site/type-B.html") is some(page) and page.contains("whole number")
  })
}

// Positions count back from the end, and wrap around.
type Edit = insert(u16, Char) | delete(u16) | swap(u16) | cut(u16)
type Edits = List<Edit> where it.size <= 3

fn edited(page: Str, edits: [Edit]) -> Text {
  var chars = page.char_list()
  for change in edits {
    :insert(back, _) | :delete(back) | :swap(back) | :cut(back) = change
    at = chars.size - Int(back) % (chars.size + 1)
    match change {
      :insert(_, char) => chars.insert(at, char)
      :delete(_) => if at > 0 { _ = chars.remove(at - 1) }
      :swap(_) => if at > 1 { chars.swap(at - 2, at - 1) }
      :cut(_) => chars.truncate(at)
    }
  }

  chars.map(char => "{char}").join("")
}

test "a page that's gone is removed exactly if it's as it was written" (
  edits: Edits,
  ignores_case: Bool,
) with scenarios {
  with_tool(() => {
    main_host().edit_disk(disk => disk.ignores_case = ignores_case)
    expect run_command("notes -o site").exit_code == 0
    path = each("site/operation-add.html", "site/type-Note.html", "site/type-Color.html")
    written = read_file(path) else panic("it was just written")
    mine = edited(written, edits)
    write_file(path, mine)

    run = run_command("b -o site")
    expect read_file(path) == if mine == written { none } else { mine }
    expect run.exit_code == 0 and run.stdout == "Wrote 2 pages to site\n"

    // A file whose start was changed may no longer be known as a page at all.
    if mine.starts_with(written.cut_text("<h2>").0) {
      expect run.stderr == if mine == written { "" } else { kept_note(path) }
    }
  })
}

test "an edited page is replaced if it's still wanted, and otherwise kept" with scenarios {
  with_tool(() => {
    ignores_case = each(false, true)
    main_host().edit_disk(disk => disk.ignores_case = ignores_case)
    (first_page, first) = each(single_pages)
    (next_page, next) = each(single_pages)
    write_file("a", first)
    write_file("b", next)
    expect ["a -o site", "b -o fresh"].all(line => run_command(line).exit_code == 0)
    for name in ["index.html", first_page] {
      page = read_file("site/{name}") else panic("it was just written")
      write_file("site/{name}", page.replace("</body>", "<p>Mine.</p></body>"))
    }

    mine = read_file("site/{first_page}")
    is_wanted =
      first_page == next_page or (ignores_case and first_page.equals_no_case_ascii(next_page))
    for _ in 0..2 {
      run = run_command("b -o site")
      expect is_wanted or read_file("site/{first_page}") == mine
      expect run == CommandResult {
        stdout: "Wrote 2 pages to site\n",
        stderr: if is_wanted { "" } else { kept_note("site/{first_page}") },
      }

      for name in ["index.html", next_page] {
        expect read_file("site/{name}") == read_file("fresh/{name}")
      }
    }
  })
}

// Git leaves a page so, if only the case of its type's name was changed on such a disk.
test "on a disk that ignores case, a page is still its own under another spelling" with scenarios {
  with_tool(() => {
    main_host().edit_disk(disk => disk.ignores_case = true)
    expect run_command("a -o first").exit_code == 0
    write_file("site/type-a.html", read_file("first/type-A.html") else panic("it was just written"))
    expect run_command("{each("a", "b")} -o site").exit_code == 0
    expect run_command("b -o site").exit_code == 0 and read_file("site/type-a.html") is none
  })
}

test "a new page doesn't replace a copy that has its name" with scenarios {
  with_tool(() => {
    expect run_command("a -o site").exit_code == 0
    page = read_file(each("site/type-A.html", "site/index.html")) else panic("it was just written")
    write_file("site/type-B.html", page)
    expect run_command("b -o site").exit_code == 3
    expect read_file("site/type-B.html") == page
  })
}

test "a page never replaces someone else's file" with scenarios {
  with_tool(() => {
    mine = each("", "mine".repeat(100))
    write_file("site/type-A.html", mine)
    refused = run_command("a -o site")
    expect refused.exit_code == 3 and refused.stderr.contains("site/type-A.html")
    expect read_file("site/type-A.html") == mine and read_file("site/index.html") is none
  })
}

test "a file is spared on a disk that takes its name for a page's" with scenarios {
  with_tool(() => {
    main_host().edit_disk(disk => disk.ignores_case = true)
    write_file("site/Index.html", "mine")
    expect run_command("a -o site").exit_code == 3
    expect read_file("site/Index.html") == "mine" and read_file("site/type-A.html") is none
  })
}

test "a type keeps its page when only the case of its name changes" with scenarios {
  with_tool(() => {
    ignores_case = each(false, true)
    main_host().edit_disk(disk => disk.ignores_case = ignores_case)
    expect run_command("a -o site").exit_code == 0
    write_file("a", "type a = int")
    expect run_command("a -o site").exit_code == 0
    expect read_file("site/type-a.html") is some(page) and page.contains("<h1>a</h1>")
    expect ignores_case or read_file("site/type-A.html") is none
  })
}

test "a full disk is reported, and the next run finishes the work" with scenarios {
  with_tool(() => {
    expect run_command("a -o site").exit_code == 0
    set_disk_fault(:full)
    expect run_command("b -o site").exit_code == 3
    set_disk_fault(:ok)
    expect run_command("b -o site").exit_code == 0
    expect read_file("site/type-A.html") is none and read_file("site/type-B.html") is not none
  })
}

test "two runs at once act as if one ran after the other" with scenarios {
  with_tool(() => check_concurrent("a -o site", "b -o site"))
}

// Changes one byte of a valid description, or cuts it short there.
test "damaged input neither hangs nor panics" (position: u16, new_byte: u8?) {
  var input = copy notes.bytes
  index = Int(position) % input.size
  if new_byte is some(byte) { input[index] = byte } else { input.truncate(index) }
  source = input.utf8_lossy()
  outcomes = tasks.isolated(
    limits: tasks.Limits { cpu: :total(1s), memory: 1 << 28 },
    () => pages_of(Reference(source)).size catch invalid { invalid.lines(source).size },
  )
  expect outcomes > 0
}
