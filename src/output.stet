// Brings a folder up to date with the pages, and leaves other people's files in it alone.
import io
import ./pages { Page, could_name_a_page, opening, original_name }

// A page's name is taken by something that this program didn't write.
pub data NameTaken { path: Text }

// Each page is replaced whole. If a run stops partway, the next one finishes the work.
pub fn save_pages(path: Path, pages: [Page]) {
  claim never uses files except [
    files.read,
    io.Folder.open_or_create,
    io.Folder.lock,
    io.Folder.save,
    io.Folder.remove,
  ]
  claim before io.Folder.save(_, saved, _, _, _) { is_taken(name: saved) returned false }
  claim before io.Folder.remove(_, removed, _) { is_our_page(name: removed) returned true }
  claim before io.Folder.remove(_, removed, _) {
    every page in pages { page.name != removed }
  }

  claim if succeeds {
    every page in pages { is_saved(page) }
  }

  folder = io.Folder.open_or_create(path)
  _lock = folder.lock()

  entries = folder.list()
  listed = Set.of(entries.map(entry => entry.name))

  // This asks for each name, since a disk that ignores case may list the file under another.
  for page in pages {
    if is_taken(folder, listed, page.name) { fail NameTaken { path: folder.name_of(page.name) } }
  }

  wanted = Set.of(pages.map(page => page.name))
  wanted_in_any_case = Set.of(pages.map(page => page.name.lower_ascii()))
  var stale = List<Text>()
  for entry in entries {
    if wanted.has(entry.name) or not is_our_page(folder, listed, entry.name, entry.stat) {
      continue
    }

    // On such a disk, removing this one later would remove the new page.
    if wanted_in_any_case.has(entry.name.lower_ascii()) {
      folder.remove(entry.name)
    } else {
      stale.push(entry.name)
    }
  }

  for page in pages { folder.save(page.name, page.html) }

  // These go last, since the old pages may link to them.
  for name in stale { folder.remove(name) }
}

fn is_taken(folder: io.Folder, listed: Set<Text>, name: Str) -> Bool {
  claim if succeeds and not result {
    (any io.Folder.stat(_, looked_up) returned stat { looked_up == name and stat is none })
      or is_our_page(name: name) returned true
  }

  folder.stat(name) is some(stat) and not is_our_page(folder, listed, name, stat)
}

// `listed` has the names in the folder, as the disk spells them.
fn is_our_page(folder: io.Folder, listed: Set<Text>, name: Str, stat: io.Stat) -> Bool {
  claim if succeeds and result {
    stat.kind == :file and any io.Folder.open(_, opened) returned file {
      opened == name and any io.File.read_exact(source, at, _) returned start {
        source.name == file.name
          and at == 0
          and start is some(bytes)
          and bytes.starts_with(opening.text())
      }
    }
  }

  if stat.kind != :file or not could_name_a_page(name) { return false }
  file = folder.open(name)
  start = file.read_exact(0, opening.text().size) else return false
  if not start.starts_with(opening.text()) { return false }
  original = original_name(file.read_all()) else return false
  if original == name { return true }

  // Two spellings are one name if the disk finds a file by both, but doesn't list both.
  original.equals_no_case_ascii(name)
    and not (listed.has(original) and listed.has(name))
    and folder.exists(original)
}

spec fn is_saved(page: Page) -> Bool {
  any io.Folder.save(_, name, html, _, _) returned _ { name == page.name and html == page.html }
}
