// refpages: writes a web service's reference pages, with examples that a reader can copy.
import cli
import io
import ./output { NameTaken, save_pages }
import ./own_pages { Page }
import ./pages { pages_of }
import ./reference { Reference }

// Writes a linked page for each operation and type in a description of a web service, with
// examples. Without --out, it only checks the description.
data Options {
  file: cli.File,
  out: cli.File?,  // the folder for the pages
}

Options is cli.Cli { file as "FILE", out as "-o --out FOLDER" }

// Files are only changed by save_pages, whose claims say which.
claim never uses files except [files.read, save_pages]

const invalid_description: u8 = 1
const unreadable_description: u8 = 2
const pages_not_saved: u8 = 3

fn main() -> u8 {
  // What's saved is the pages of the description, which the other claims are about.
  claim before save_pages(_, saved) {
    any pages_of(_) returned made { saved == made }
  }

  // A run that's given a folder only succeeds if they were saved.
  claim if result == 0 {
    save_pages returned _ or any cli.read<Options>(_) returned given { given.out is none }
  }

  options = cli.read<Options>("refpages") catch e { return cli.report(e) }
  contents = io.read_text(options.file.path()) catch e {
    return io.report(unreadable_description, "refpages: {e}")
  }

  source = contents.trim_prefix("\u{feff}")
  pages = pages_of(Reference(source)) catch invalid {
    for line in invalid.lines(source) { io.print_error("{options.file.text()}:{line}") }
    return invalid_description
  }

  if options.out is some(folder) { return save(folder, pages) }
  Console.print("No problems found")
  0
}

fn save(folder: cli.File, pages: [Page]) -> u8 {
  kept = save_pages(folder.path(), pages) catch failure {
    return match failure {
      NameTaken(taken) => io.report(
        pages_not_saved,
        "refpages: nothing was saved, since {taken.path} is in the way and isn't one of its pages",
      )
      io.Error(e) => io.report(pages_not_saved, "refpages: {e}")
    }
  }

  for path in kept {
    io.print_error("refpages: kept {path}, since it may have been edited")
  }

  Console.print("Wrote {pages.size.with_noun("page", "pages")} to {folder.text()}")
  0
}
