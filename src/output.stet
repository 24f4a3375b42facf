// Brings a folder up to date with the pages, and leaves other people's files in it alone.
import io
import ./pages { Page, opening, page_start }

// A page's name is taken by something that this program didn't write.
pub data NameTaken { path: Text }

// Each page is replaced whole. If a run stops partway, the next one finishes the work.
pub fn save_pages(path: Path, pages: [Page]) {
  claim never uses files except [
    files.read,
    io.Folder.open_or_create,
    io.Folder.lock,
    io.Folder.save,
    io.Folder.remove,
  ]
  claim before io.Folder.save(_, saved, _, _, _) { is_taken(name: saved) returned false }
  claim before io.Folder.remove(_, removed, _) { is_our_page(name: removed) returned true }
  claim before io.Folder.remove(_, removed, _) {
    every page in pages { page.name != removed }
  }

  claim if succeeds {
    every page in pages { is_saved(page) }
  }

  folder = io.Folder.open_or_create(path)
  _lock = folder.lock()

  // This asks for each name, since a disk that ignores case may list the file under another.
  for page in pages {
    if is_taken(folder, page.name) { fail NameTaken { path: folder.name_of(page.name) } }
  }

  wanted = Set.of(pages.map(page => page.name))
  wanted_in_any_case = Set.of(pages.map(page => page.name.lower_ascii()))
  var stale = List<Text>()
  for entry in folder.list() {
    if wanted.has(entry.name) or not is_our_page(folder, entry.name, entry.stat) { continue }

    // On such a disk, removing this one later would remove the new page.
    if wanted_in_any_case.has(entry.name.lower_ascii()) {
      folder.remove(entry.name)
    } else {
      stale.push(entry.name)
    }
  }

  for page in pages { folder.save(page.name, page.html) }

  // These go last, since the old pages may link to them.
  for name in stale { folder.remove(name) }
}

fn is_taken(folder: io.Folder, name: Str) -> Bool {
  claim if succeeds and not result {
    (any io.Folder.stat(_, looked_up) returned stat { looked_up == name and stat is none })
      or is_our_page(name: name) returned true
  }

  folder.stat(name) is some(stat) and not is_our_page(folder, name, stat)
}

fn is_our_page(folder: io.Folder, name: Str, stat: io.Stat) -> Bool {
  claim if succeeds and result {
    stat.kind == :file and any io.Folder.open(_, opened) returned file {
      opened == name and any io.File.read_exact(source, at, _) returned start {
        source.name == file.name
          and at == 0
          and start is some(bytes)
          and bytes.starts_with(opening.text())
      }
    }
  }

  if stat.kind != :file { return false }
  expected = page_start(name) else return false
  start = folder.open(name).read_exact(0, expected.size) else return false

  // A disk that ignores case gives the old page of a type whose name has only changed in that.
  start.starts_with(opening.text()) and start.equals_no_case_ascii(expected)
}

spec fn is_saved(page: Page) -> Bool {
  any io.Folder.save(_, name, html, _, _) returned _ { name == page.name and html == page.html }
}
