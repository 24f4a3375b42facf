// A page's last line is a checksum of the rest, by which a later run tells if it has been edited.
import codec
import xxh

const line_size = checksum_line("").size

pub fn with_checksum(take html: Text) -> Text {
  claim result.starts_with(old html)
  claim has_checksum(result)

  line = checksum_line(html)
  html + line
}

pub fn has_checksum(page: [u8]) -> Bool {
  page.size >= line_size and page.ends_with(checksum_line(page[..page.size - line_size]))
}

// If this changes, no earlier page will be removed.
fn checksum_line(html: [u8]) -> Text {
  "<!-- Checksum: {codec.hex(xxh.xxh64(html).be_bytes())} -->\n"
}
