// An earlier version wrote these. They stand for the pages that people have, so don't update them.
const earlier_pages = embed "earlier_pages/"

test "an earlier version's pages are still known, and still count as unedited" {
  expect earlier_pages.size == 3
  for (name, html) in earlier_pages {
    expect could_name_a_page(name) and original_name(html) == name and has_checksum(html)
  }
}
