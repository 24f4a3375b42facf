// Brings a folder up to date with the pages, and leaves other people's files in it alone.
import io
import ./pages { Page, is_page_name, opening }

// A page's name is taken by something that this program didn't write.
pub data NameTaken { path: Text }

// Each page is replaced whole. If a run stops partway, the next one finishes the work.
pub fn save_pages(path: Path, pages: [Page]) {
  folder = io.Folder.open_or_create(path)
  _lock = folder.lock()

  wanted = Set.of(pages.map(page => page.name))
  var stale = List<Text>()
  for entry in folder.list() {
    is_ours = is_our_page(folder, entry)
    if wanted.has(entry.name) and not is_ours {
      fail NameTaken { path: folder.name_of(entry.name) }
    }

    if is_ours and not wanted.has(entry.name) { stale.push(entry.name) }
  }

  for page in pages { folder.save(page.name, page.html) }

  // These go last, since the old pages may link to them.
  for name in stale { folder.remove(name) }
}

fn is_our_page(folder: io.Folder, entry: io.Entry) -> Bool {
  if entry.stat.kind != :file or not is_page_name(entry.name) { return false }
  mark = opening.text()
  folder.open(entry.name).read_exact(0, mark.size) is some(start) and start == mark.bytes
}
