// What a run does to the folder of pages.
import server/scenarios {
  CommandResult, check_concurrent, main_host, read_file, run_command, set_disk_fault, write_file,
}
import ./main { saved, with_tool }

// Each has one page besides the index. The first one's title and text look like an operation's.
const single_pages = [
  (
    "type-Ab.html",
    "service \"ab - Ab\" at \"http://a\"\n/// <code><b>GET</b> /</code>\ntype Ab = int",
  ),
  ("type-ab.html", `variant ab { c }`),
  ("operation-Ab.html", `operation Ab GET "/" {}`),
  ("operation-ab.html", `operation ab GET "/" {}`),
]

fn kept_note(path: Str) -> Text { "refpages: kept {path}, since it may have been edited\n" }

// --- Pages that are as a run wrote them ---

test "a removed type's page goes, and other people's files stay" with scenarios {
  with_tool(() => {
    expect run_command("a -o site").exit_code == 0
    page = saved("site/type-A.html")
    write_file("site/my-copy.html", page)
    write_file("site/type-Mine.html", "mine")
    expect run_command("b -o site").exit_code == 0
    expect read_file("site/type-A.html") is none
    expect read_file("site/my-copy.html") == page and read_file("site/type-Mine.html") == "mine"
  })
}

test "an empty description leaves just the index, and a page's name is then free" with scenarios {
  with_tool(() => {
    write_file("a", `type Book = { title: text } type Shelf = list of Book`)
    write_file("b", "# Nothing yet.\n")
    expect run_command("a --out site") == CommandResult { stdout: "Wrote 3 pages to site\n" }
    expect run_command("b -o site") == CommandResult { stdout: "Wrote 1 page to site\n" }
    expect read_file("site/type-Book.html") is none and read_file("site/type-Shelf.html") is none

    index = saved("site/index.html")
    write_file("site/type-Book.html", "<p>My own page.</p>\n")
    expect run_command("a --out site") == CommandResult {
      exit_code: 3,
      stderr: "refpages: nothing was saved, since site/type-Book.html is in the way and isn't one "
        + "of its pages\n",
    }

    expect saved("site/type-Book.html") == "<p>My own page.</p>\n"
    expect saved("site/index.html") == index and read_file("site/type-Shelf.html") is none
  })
}

test "any page gives way to any other, on both kinds of disk" with scenarios {
  with_tool(() => {
    ignores_case = each(false, true)
    main_host().edit_disk(disk => disk.ignores_case = ignores_case)
    (first_page, first) = each(single_pages)
    (next_page, next) = each(single_pages)
    write_file("a", first)
    write_file("b", next)
    expect ["a -o site", "b -o site", "b -o fresh"].all(line => run_command(line).exit_code == 0)
    for name in ["index.html", first_page, next_page] {
      expect read_file("site/{name}") == read_file("fresh/{name}")
    }
  })
}

test "a type keeps its page when only the case of its name changes" with scenarios {
  with_tool(() => {
    ignores_case = each(false, true)
    main_host().edit_disk(disk => disk.ignores_case = ignores_case)
    expect run_command("a -o site").exit_code == 0
    write_file("a", "type a = int")
    expect run_command("a -o site").exit_code == 0
    expect read_file("site/type-a.html") is some(page) and page.contains("<h1>a</h1>")
    expect ignores_case or read_file("site/type-A.html") is none
  })
}

// Git leaves a page so, if only the case of its type's name was changed on such a disk.
test "on a disk that ignores case, a page is still its own under another spelling" with scenarios {
  with_tool(() => {
    main_host().edit_disk(disk => disk.ignores_case = true)
    expect run_command("a -o first").exit_code == 0
    write_file("site/type-a.html", saved("first/type-A.html"))
    expect run_command("{each("a", "b")} -o site").exit_code == 0
    expect run_command("b -o site").exit_code == 0 and read_file("site/type-a.html") is none
  })
}

// --- Other people's files ---

test "a page never replaces someone else's file" with scenarios {
  with_tool(() => {
    mine = each("", "mine".repeat(100))
    write_file("site/type-A.html", mine)
    refused = run_command("a -o site")
    expect refused.exit_code == 3 and refused.stderr.contains("site/type-A.html")
    expect read_file("site/type-A.html") == mine and read_file("site/index.html") is none
  })
}

test "a file is spared on a disk that takes its name for a page's" with scenarios {
  with_tool(() => {
    main_host().edit_disk(disk => disk.ignores_case = true)
    write_file("site/Index.html", "mine")
    expect run_command("a -o site").exit_code == 3
    expect read_file("site/Index.html") == "mine" and read_file("site/type-A.html") is none
  })
}

// --- Copies of pages ---

test "a copy of a page is kept" with scenarios {
  with_tool(() => {
    expect run_command("a -o site").exit_code == 0
    page = saved("site/type-A.html")
    write_file("site/type-A-v1.html", page + "My notes on the first version")
    expect run_command("a -o site").exit_code == 0
    expect read_file("site/type-A-v1.html") is not none
  })
}

test "a copy is kept if its name only differs in case, or in being an operation's" with scenarios {
  with_tool(() => {
    expect run_command("notes -o site").exit_code == 0
    page = saved("site/type-Note.html")
    kept = each("site/operation-Note.html", "site/type-note.html")
    write_file(kept, page)
    expect run_command("notes -o site").exit_code == 0
    expect read_file(kept) == page
  })
}

// What people, and their file managers, add to the name of a copy.
table Ending | text: Str {
  copied     | " copy"
  dashed     | " - Copy"
  numbered   | "2"
  backup     | ".bak"
  version    | "-v1"
}

type Endings = List<Ending> where 1 <= it.size <= 2

test "a run leaves every copy of every page as it was" (endings: Endings) with scenarios {
  with_tool(() => {
    expect run_command("notes -o site").exit_code == 0
    stem = each("index", "operation-add", "type-Note", "type-Color")
    page = saved("site/{stem}.html")
    kept = "site/{stem}{endings.map(ending => ending.text).join("")}.html"
    write_file(kept, page)
    for description in ["notes", "b"] {
      expect run_command("{description} -o site").exit_code == 0
      expect read_file(kept) == page
    }
  })
}

test "a new page doesn't replace a copy that has its name" with scenarios {
  with_tool(() => {
    expect run_command("a -o site").exit_code == 0
    page = saved(each("site/type-A.html", "site/index.html"))
    write_file("site/type-B.html", page)
    expect run_command("b -o site").exit_code == 3
    expect read_file("site/type-B.html") == page
  })
}

test "a page that's copied to another page's name is never replaced or removed" with scenarios {
  with_tool(() => {
    (first_page, first) = each(single_pages)
    (next_page, next) = each(single_pages)
    original = each(first_page, "index.html")
    kept =
      each("index.html", "type-Ab.html", "type-ab.html", "operation-Ab.html", "operation-ab.html")
    if kept == original { return }

    write_file("a", first)
    expect run_command("a -o site").exit_code == 0
    page = saved("site/{original}")
    write_file("site/{kept}", page)
    write_file("a", next)
    is_in_the_way = kept == next_page or kept == "index.html"
    expect run_command("a -o site").exit_code == if is_in_the_way { 3 } else { 0 }
    expect read_file("site/{kept}") == page
  })
}

test "a page that began as a copy, and was retitled to match its name, is kept" with scenarios {
  with_tool(() => {
    write_file("a", `type Book = { title: text }`)
    expect run_command("a -o site").exit_code == 0
    book = saved("site/type-Book.html")
    webhook = book.replace("Book", "Webhook")
    write_file("site/type-Webhook.html", webhook)
    run = run_command("a -o site")
    expect read_file("site/type-Webhook.html") == webhook
    expect run == CommandResult {
      stdout: "Wrote 2 pages to site\n",
      stderr: kept_note("site/type-Webhook.html"),
    }
  })
}

// --- Pages that may have been edited ---

// Pages began like this before they had a checksum.
const page_without_checksum = """
  <!doctype html>
  <!-- Written by refpages, whose next run replaces or removes this file. -->
  <html lang="en">
  <head>
  <meta charset="utf-8">
  <meta name="viewport" content="width=device-width, initial-scale=1">
  <title>B - API</title>
  </head>
  <body>
  <nav><a href='index.html'>API</a></nav>
  <h1>B</h1>
  <h2>Used by</h2>
  <p>No operation or type.</p>
  </body>
  </html>

  """

test "an earlier version's page is kept, unless its type exists" with scenarios {
  with_tool(() => {
    write_file("site/type-B.html", page_without_checksum)
    expect run_command("a -o site")
      == CommandResult { stdout: "Wrote 2 pages to site\n", stderr: kept_note("site/type-B.html") }
    expect read_file("site/type-B.html") == page_without_checksum

    expect run_command("b -o site") == CommandResult { stdout: "Wrote 2 pages to site\n" }
    expect read_file("site/type-B.html") is some(page) and page.contains("whole number")
  })
}

// Positions count back from the end, and wrap around.
type Edit = insert(u16, Char) | delete(u16) | swap(u16) | cut(u16)
type Edits = List<Edit> where it.size <= 3

fn edited(page: Str, edits: [Edit]) -> Text {
  var chars = page.char_list()
  for change in edits {
    :insert(back, _) | :delete(back) | :swap(back) | :cut(back) = change
    at = chars.size - Int(back) % (chars.size + 1)
    match change {
      :insert(_, char) => chars.insert(at, char)
      :delete(_) => if at > 0 { _ = chars.remove(at - 1) }
      :swap(_) => if at > 1 { chars.swap(at - 2, at - 1) }
      :cut(_) => chars.truncate(at)
    }
  }

  chars.map(char => "{char}").join("")
}

test "a page that's gone is removed exactly if it's as it was written" (
  edits: Edits,
  ignores_case: Bool,
) with scenarios {
  with_tool(() => {
    main_host().edit_disk(disk => disk.ignores_case = ignores_case)
    expect run_command("notes -o site").exit_code == 0
    path = each("site/operation-add.html", "site/type-Note.html", "site/type-Color.html")
    written = saved(path)
    mine = edited(written, edits)
    write_file(path, mine)

    run = run_command("b -o site")
    expect read_file(path) == if mine == written { none } else { mine }
    expect run.exit_code == 0 and run.stdout == "Wrote 2 pages to site\n"

    // A file whose start was changed may no longer be known as a page at all.
    if mine.starts_with(written.cut_text("<h2>").0) {
      expect run.stderr == if mine == written { "" } else { kept_note(path) }
    }
  })
}

test "an edited page is replaced if it's still wanted, and otherwise kept" with scenarios {
  with_tool(() => {
    ignores_case = each(false, true)
    main_host().edit_disk(disk => disk.ignores_case = ignores_case)
    (first_page, first) = each(single_pages)
    (next_page, next) = each(single_pages)
    write_file("a", first)
    write_file("b", next)
    expect ["a -o site", "b -o fresh"].all(line => run_command(line).exit_code == 0)
    for name in ["index.html", first_page] {
      page = saved("site/{name}")
      write_file("site/{name}", page.replace("</body>", "<p>Mine.</p></body>"))
    }

    mine = read_file("site/{first_page}")
    is_wanted =
      first_page == next_page or (ignores_case and first_page.equals_no_case_ascii(next_page))
    for _ in 0..2 {
      run = run_command("b -o site")
      expect is_wanted or read_file("site/{first_page}") == mine
      expect run == CommandResult {
        stdout: "Wrote 2 pages to site\n",
        stderr: if is_wanted { "" } else { kept_note("site/{first_page}") },
      }

      for name in ["index.html", next_page] {
        expect read_file("site/{name}") == read_file("fresh/{name}")
      }
    }
  })
}

// --- A failing disk, and other runs ---

test "a full disk is reported, and the next run finishes the work" with scenarios {
  with_tool(() => {
    expect run_command("a -o site").exit_code == 0
    set_disk_fault(:full)
    expect run_command("b -o site").exit_code == 3
    set_disk_fault(:ok)
    expect run_command("b -o site").exit_code == 0
    expect read_file("site/type-A.html") is none and read_file("site/type-B.html") is not none
  })
}

test "two runs at once act as if one ran after the other" with scenarios {
  with_tool(() => check_concurrent("a -o site", "b -o site"))
}
