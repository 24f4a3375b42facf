// Brings a folder up to date with the pages, and leaves other people's files in it alone.
import io
import ./own_pages { Page, could_name_a_page, has_checksum, opening, original_name }

// A page's name is taken by something that this program didn't write.
pub data NameTaken { path: Text }

// Each page is replaced whole. If a run stops partway, the next one finishes the work.
// Returns the paths of the old pages that it kept, since they may have been edited.
pub fn save_pages(path: Path, pages: [Page]) -> List<Text> {
  claim never uses files except [
    files.read,
    io.Folder.open_or_create,
    io.Folder.lock,
    io.Folder.save,
    io.Folder.remove,
  ]
  claim before io.Folder.save(_, saved, _, _, _) { is_taken(name: saved) returned false }
  claim before io.Folder.remove(_, removed, _) { is_our_page(name: removed) returned true }
  claim before io.Folder.remove(_, removed, _) {
    (last io.Folder.read(_, name, _) returned html and name == removed and has_checksum(html))
      or is_wanted_respelled(name: removed) returned true
  }

  claim before io.Folder.remove(_, removed, _) {
    every page in pages { page.name != removed }
  }

  claim if succeeds {
    every page in pages { is_saved(page) }
  }

  folder = io.Folder.open_or_create(path)
  _lock = folder.lock()

  entries = folder.list()
  listed = Set.of(entries.map(entry => entry.name))
  check_names_are_free(folder, listed, pages)

  // A new page replaces one of its own name in another case, edited or not. That one is removed
  // first, or the file would keep its old spelling.
  old_pages = old_pages_in(folder, entries, listed, pages)
  for name in old_pages.respelled { folder.remove(name) }
  for page in pages { folder.save(page.name, page.html) }

  // These go last, since the pages that have just been replaced may link to them.
  remove_unedited(folder, old_pages.gone)
}

// This asks for each name, since a disk that ignores case may list the file under another.
fn check_names_are_free(folder: io.Folder, listed: Set<Text>, pages: [Page]) {
  for at, page in pages {
    invariant every earlier in pages[..at] { is_taken(name: earlier.name) returned false }

    if is_taken(folder, listed, page.name) { fail NameTaken { path: folder.name_of(page.name) } }
  }
}

// Our pages in the folder that have no new page's exact name. The disk takes a respelled one for a
// new page all the same.
type OldPages { respelled: List<Text> = [], gone: List<Text> = [] }

fn old_pages_in(
  folder: io.Folder,
  entries: [io.Entry],
  listed: Set<Text>,
  pages: [Page],
) -> OldPages {
  wanted = Set.of(pages.map(page => page.name))
  wanted_in_any_case = Map.of(pages, page => (page.name.lower_ascii(), page.name))
  var found = OldPages {}
  for entry in entries {
    invariant every name in found.gone {
      not wanted.has(name) and is_our_page(name: name) returned true
    }

    invariant every name in found.respelled {
      not wanted.has(name)
        and is_our_page(name: name) returned true
        and is_wanted_respelled(name: name) returned true
    }

    if wanted.has(entry.name) or not is_our_page(folder, listed, entry.name, entry.stat) {
      continue
    }

    if is_wanted_respelled(folder, listed, wanted_in_any_case, entry.name) {
      found.respelled.push(entry.name)
    } else {
      found.gone.push(entry.name)
    }
  }

  found
}

// Returns the paths of those that it kept. Each is read afresh, in case of an edit while the new
// pages were saved.
fn remove_unedited(folder: io.Folder, names: [Text]) -> List<Text> {
  var kept = List<Text>()
  for name in names {
    if has_checksum(folder.read(name)) {
      folder.remove(name)
    } else {
      kept.push(folder.name_of(name))
    }
  }

  kept
}

// Whether the disk takes this file for a new page. `wanted` has their names, by those in lowercase.
fn is_wanted_respelled(
  folder: io.Folder,
  listed: Set<Text>,
  wanted: Map<Text, Text>,
  name: Str,
) -> Bool {
  wanted.get(name.lower_ascii()) is some(new_name) and are_one_file(folder, listed, name, new_name)
}

fn is_taken(folder: io.Folder, listed: Set<Text>, name: Str) -> Bool {
  claim if succeeds and not result {
    (any io.Folder.stat(_, looked_up) returned stat { looked_up == name and stat is none })
      or is_our_page(name: name) returned true
  }

  folder.stat(name) is some(stat) and not is_our_page(folder, listed, name, stat)
}

// `listed` has the names in the folder, as the disk spells them.
fn is_our_page(folder: io.Folder, listed: Set<Text>, name: Str, stat: io.Stat) -> Bool {
  claim if succeeds and result {
    stat.kind == :file and any io.Folder.open(_, opened) returned file {
      opened == name and any io.File.read_exact(source, at, _) returned start {
        source.name == file.name
          and at == 0
          and start is some(bytes)
          and bytes.starts_with(opening.text())
      }
    }
  }

  if stat.kind != :file or not could_name_a_page(name) { return false }
  file = folder.open(name)
  start = file.read_exact(0, opening.text().size) else return false
  if not start.starts_with(opening.text()) { return false }
  original = original_name(file.read_all()) else return false
  original == name or are_one_file(folder, listed, name, original)
}

// Two spellings are one name if the disk finds a file by both, but doesn't list both.
fn are_one_file(folder: io.Folder, listed: Set<Text>, existing: Str, other: Str) -> Bool {
  other.equals_no_case_ascii(existing)
    and not (listed.has(other) and listed.has(existing))
    and folder.exists(other)
}

spec fn is_saved(page: Page) -> Bool {
  any io.Folder.save(_, name, html, _, _) returned _ { name == page.name and html == page.html }
}
