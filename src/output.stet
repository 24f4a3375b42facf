// Brings a folder up to date with the pages, and leaves other people's files in it alone.
import io
import ./pages { Page, is_page_name, opening }

// A page's name is taken by something that this program didn't write.
pub data NameTaken { path: Text }

// Each page is replaced whole. If a run stops partway, the next one finishes the work.
pub fn save_pages(path: Path, pages: [Page]) {
  folder = io.Folder.open_or_create(path)
  _lock = folder.lock()

  // This asks for each name, since a disk that ignores case may list the file under another.
  for page in pages {
    if is_taken(folder, page.name) { fail NameTaken { path: folder.name_of(page.name) } }
  }

  wanted = Set.of(pages.map(page => page.name))
  wanted_in_any_case = Set.of(pages.map(page => page.name.lower_ascii()))
  var stale = List<Text>()
  for entry in folder.list() {
    if wanted.has(entry.name) or not is_our_page(folder, entry.name, entry.stat) { continue }

    // On such a disk, removing this one later would remove the new page.
    if wanted_in_any_case.has(entry.name.lower_ascii()) {
      folder.remove(entry.name)
    } else {
      stale.push(entry.name)
    }
  }

  for page in pages { folder.save(page.name, page.html) }

  // These go last, since the old pages may link to them.
  for name in stale { folder.remove(name) }
}

fn is_taken(folder: io.Folder, name: Str) -> Bool {
  folder.stat(name) is some(stat) and not is_our_page(folder, name, stat)
}

fn is_our_page(folder: io.Folder, name: Str, stat: io.Stat) -> Bool {
  if stat.kind != :file or not is_page_name(name) { return false }
  mark = opening.text()
  folder.open(name).read_exact(0, mark.size) is some(start) and start == mark.bytes
}
