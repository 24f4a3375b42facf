// The service's heading, and its operations.
part of parser

// What RFC 3986 allows in a path.
const path_bytes =
  ascii_set_where(c => c.is_letter() or c.is_digit() or "-._~!$&'()*+,;=:@%/".has(c))

fn Parser.heading(edit self, take doc: Text) {
  if @has_heading { @report(@next_offset(), "the service is given twice") }
  @has_heading = true
  @service.doc = doc
  @service.title = @quoted()
  if not @eat_keyword("at") { fail @problem_here("expected at, and the service's address") }

  offset = @next_offset()
  address = @quoted()
  if not Format.url.has(address) or address.has('?') or address.has('#') {
    @report(offset, "expected an http or https address that a path can follow")
  }

  @service.address = address.trim_end_chars("/")
}

fn Parser.operation(edit self, take doc: Text) -> Operation {
  name = @page_name("operation")
  method = @method()
  path_offset = @next_offset()
  var operation = Operation { name: name.text, method, path: @quoted(), doc, offset: name.offset }
  @expect_token("\{")
  var taken = Set<Text>()
  while not @input.eat_token("}") {
    @operation_line(edit operation, edit taken)
    _ = @input.eat_token(",")
  }

  if path_mistake(operation) is some(message) { @report(path_offset, message) }
  operation
}

fn Parser.method(edit self) -> Method {
  for method in Method.all {
    if @eat_keyword(method.word) { return method }
  }

  fail @problem_here("expected a method, such as GET")
}

// `taken` describes each line so far, to catch one that's repeated.
fn Parser.operation_line(edit self, edit operation: Operation, edit taken: Set<Text>) {
  doc = @doc()
  offset = @next_offset()
  keyword: Text = @input.eat_word(name_bytes)
  subject: Text = if keyword == "request" {
    operation.request = @request(operation.method, doc, offset)
    "request"
  } else if keyword == "response" {
    response = @response(operation.method, doc, offset)
    status = response.status
    operation.responses.push(response)
    "response {status}"
  } else if Location.from_name(keyword) is some(location) {
    parameter = @parameter(location, doc, offset)
    name = copy parameter.field.name
    operation.parameters.push(parameter)
    if location == :header { "header {name.lower_ascii()}" } else { "{keyword} {name}" }
  } else {
    fail Problem { offset, message: "expected path, query, header, request or response" }
  }

  if not taken.add(subject) { @report(offset, "{subject} is given twice") }
}

// This and the next two read the rest of a line whose keyword was at `offset`.
fn Parser.request(edit self, method: Method, doc: Str, offset: Size) -> RequestBody {
  @expect_token(":")
  if method == :head {
    note = if @is_at_patch() { ", not even a patch" } else { "" }
    @report(offset, "a HEAD request can't have a body{note}")
  }

  RequestBody { payload: @payload(), doc }
}

fn Parser.response(edit self, method: Method, doc: Str, offset: Size) -> Response {
  status = Status.of(@integer())
    else fail Problem { offset, message: "expected a status from 100 to 599" }
  body: Shape? = if @input.eat_token(":") { @shape("text") } else { none }
  if body is not none and response_without_body(method, status) is some(response) {
    @report(offset, "{response} can't have a body")
  }

  Response { status, body, doc }
}

fn Parser.parameter(edit self, location: Location, doc: Str, offset: Size) -> Parameter {
  @refuse_deprecated_parameter()
  name = @member_name().text
  if location == :header and header_name_mistake(name) is some(message) { @report(offset, message) }
  Parameter { location, field: @rest_of_field(name, doc), offset }
}

fn Parser.is_at_patch(self) -> Bool {
  var ahead = copy @input
  ahead.eat_keyword("patch", name_bytes)
}

fn Parser.payload(edit self) -> Payload {
  if not @eat_keyword("patch") { return :whole(@shape("text")) }
  if not @eat_keyword("of") { fail @problem_here("expected of, as in patch of User") }

  offset = @next_offset()
  name: Text = @input.eat_word(name_bytes)
  if name.is_empty() or is_built_in(name) {
    fail Problem { offset, message: "expected the name of a record to patch" }
  }

  @mentions.push(Mention { text: name, offset, is_patched: true })
  :patch(name, offset)
}

// Names the response, if HTTP sends no body with it (RFC 9110, sections 6.4.1 and 15.3.6).
fn response_without_body(method: Method, status: Status) -> Text? {
  if status is 100..=199 | 204 | 205 | 304 { return "a {status} response" }
  if method == :head { "a response to HEAD" } else { none }
}

fn path_mistake(operation: Operation) -> Text? {
  if not operation.path.starts_with("/") { return "a path begins with /" }

  // A line break marks where each parameter goes, since no name or path can have one.
  var marked = copy operation.path
  for field in operation.fields_in(:path) {
    if field.name.has('{') or field.name.has('}') {
      return "the path parameter {field.name} can't have a brace in its name"
    }

    if not marked.contains(placeholder(field.name)) {
      return "the path lacks {placeholder(field.name)}"
    }

    if field.is_optional { return "the path parameter {field.name} can't be optional" }
    marked = marked.replace(placeholder(field.name), "\n")
  }

  // An x stands for any value here, because it neither completes an escape nor is a dot.
  filled = marked.replace("\n", "x")
  if filled.has('{') { return "each name in braces needs a path parameter" }
  if filled.skip(0, path_bytes) < filled.size or filled.bytes.percent_decode() is none {
    return "this path has a character that needs percent-encoding"
  }

  if filled.lower_ascii().replace("%2e", ".").split('/').any(segment => segment is "." | "..") {
    return "a path can't have . or .. as a segment, since curl would send another path"
  }

  none
}
