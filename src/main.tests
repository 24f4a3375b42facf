// These tests run the real main on a simulated machine. So do language.tests, on each feature of a
// description, and output.tests, on the folder of pages.
import tasks
import server/scenarios { CommandResult, read_file, run_command, write_file }

const notes = `
  service "Notes" at "https://notes.example"
  /// Adds a note.
  operation add POST "/{book}" {
    path book: text(1..9) e.g. "a", query colors?: list(..2) of Color, header Key: uuid
    request: Note, response 201: Note
  }
  type Note = { server id: int(1..), weight?: number(0..0.5), parent: Parent }
  variant Parent by kind { note: { note: Note }, top }
  variant Color { red, green }
  `

// The machine has three descriptions, in the files notes, a and b.
pub fn with_tool(scene: fn()) {
  scenarios.run(
    main,
    autostart: false,
    files: [("notes", notes), ("a", "type A = int"), ("b", "type B = int")],
    scene,
  )
}

// Returns a file that has to be there.
pub fn saved(path: Str) -> Text { read_file(path) else panic("{path} wasn't saved") }

test "it writes the pages, or with no folder only checks" with scenarios {
  with_tool(() => {
    expect run_command("notes") == CommandResult { stdout: "No problems found\n" }
    expect run_command("notes --out site") == CommandResult { stdout: "Wrote 5 pages to site\n" }
    expect read_file("site/operation-add.html") is some(html) and html.contains("curl -X POST")
    expect run_command("--help").stdout.contains("usage")
  })
}

test "an empty description, and one with a byte-order mark, are valid" with scenarios {
  with_tool(() => {
    write_file("odd", each("", "\u{feff}type A = int"))
    expect run_command("odd").exit_code == 0
  })
}

test "a description that can't be read" with scenarios {
  with_tool(() => {
    expect run_command("x")
      == CommandResult { exit_code: 2, stderr: "refpages: \"x\": no such file or folder\n" }
  })
}

// Changes one byte of a valid description, or cuts it short there.
test "damaged input neither hangs nor panics" (position: u16, new_byte: u8?) {
  var input = copy notes.bytes
  index = Int(position) % input.size
  if new_byte is some(byte) { input[index] = byte } else { input.truncate(index) }
  source = input.utf8_lossy()
  outcomes = tasks.isolated(
    limits: tasks.Limits { cpu: :total(1s), memory: 1 << 28 },
    () => pages_of(Reference(source)).size catch invalid { invalid.lines(source).size },
  )
  expect outcomes > 0
}
