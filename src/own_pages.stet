// What makes a file one of this command's pages: its name, the markup around its content, and its
// checksum. A later run reads those back, so a change to any of them disowns the pages that people
// already have. own_pages.tests has some of those.
import codec
import markup
import xxh
import ./service { Operation, Service }
import ./usage { Subject }

// `name` is the page's file name. All the pages go in one folder.
pub data Page { name: Text, html: Text }

const index_name = "index.html"
const operation_prefix = "operation-"
const type_prefix = "type-"

pub fn file_name(subject: Subject) -> Text {
  match subject {
    :operation(name) => "{operation_prefix}{name}.html"
    :data_type(name) => "{type_prefix}{name}.html"
  }
}

pub fn could_name_a_page(name: Str) -> Bool {
  name == index_name
    or (name.ends_with(".html")
      and (name.starts_with(operation_prefix) or name.starts_with(type_prefix)))
}

// Every page begins with this, which tells it from a file that someone else wrote. "Replaces or
// removes" isn't the whole truth, since a page that's been edited is never removed. But the words
// have to stay as they are, or no earlier page would be known.
pub const opening: Html =
  "<!doctype html>\n<!-- Written by refpages, whose next run replaces or removes this file. -->\n"

const up_to_title: Html = """
  {opening}<html lang="en">
  <head>
  <meta charset="utf-8">
  <meta name="viewport" content="width=device-width, initial-scale=1">

  """

const style: Html = embed "style.html"
const index_link_start: Html = "<a href='{index_name}'>"

// Only an operation's page has a route straight under its heading.
const route_start: Html = "<code><b>"

pub fn route(operation: Operation) -> Html {
  "{route_start}{operation.method.word}</b> {operation.path}</code>"
}

// Only the index has nothing above its heading.
pub fn framed_index(service: Service, content: Html) -> Page {
  Page { name: index_name, html: document(service.title, "<h1>{service.title}</h1>\n{content}") }
}

pub fn framed_operation(service: Service, operation: Operation, content: Html) -> Page {
  Page {
    name: file_name(:operation(operation.name)),
    html: inner_document(service, operation.name, "<p>{route(operation)}</p>\n", content),
  }
}

pub fn framed_type(service: Service, name: Str, content: Html) -> Page {
  Page { name: file_name(:data_type(name)), html: inner_document(service, name, "", content) }
}

fn inner_document(service: Service, name: Str, subheading: Html, content: Html) -> Text {
  claim result.contains(content.text())

  var body: Html = "<nav>{index_link_start}{service.title}</a></nav>\n<h1>{name}</h1>\n"
  body.add(subheading)
  body.add(content)
  prove body.text().contains(content.text())
  document("{name} - {service.title}", body)
}

fn document(title: Str, body: Html) -> Text {
  claim result.contains(body.text()) and result.starts_with(opening.text())

  html: Html = """
    {up_to_title}<title>{title}</title>
    {style}</head>
    <body>
    {body}</body>
    </html>

    """
  with_checksum(html.into_text())
}

// Returns the file name that this page was saved under, which tells it from someone's copy of it,
// or none if it isn't a page. An author's text is escaped, so it can't pass for any of this markup.
pub fn original_name(html: [u8]) -> Text? {
  from_title = try html.strip_prefix("{up_to_title.text()}<title>")
  (above, some(from_heading)) = from_title.cut_bytes("<h1>") else return none
  if above.ends_with("<body>\n") { return index_name }

  name = try from_title.cut_bytes(" - ").0.utf8()
  content = try from_heading.cut_bytes("</h1>\n").1
  has_route = content.starts_with("<p>{route_start.text()}")
  file_name(if has_route { :operation(name) } else { :data_type(name) })
}

const checksum_line_size = checksum_line("").size

// A page's last line is a checksum of the rest, by which a later run tells if it has been edited.
fn with_checksum(take html: Text) -> Text {
  claim result.starts_with(old html)
  claim has_checksum(result)

  line = checksum_line(html)
  html + line
}

pub fn has_checksum(page: [u8]) -> Bool {
  page.size >= checksum_line_size
    and page.ends_with(checksum_line(page[..page.size - checksum_line_size]))
}

fn checksum_line(html: [u8]) -> Text {
  "<!-- Checksum: {codec.hex(xxh.xxh64(html).be_bytes())} -->\n"
}
