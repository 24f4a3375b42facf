// Reads a description. README.md gives its language.
part parser/tokens, parser/shapes, parser/modifiers, parser/operations

import scan
import ./formats { Format }
import ./headers { header_name_mistake }
import ./problems { Invalid, Problem, fail_if_any }
import ./scalars { Finite, IntRange, Kind, Length, NumberRange, Scalar }
import ./service {
  Location, Method, Operation, Parameter, Payload, RequestBody, Response, Service, Status,
  placeholder,
}
import ./types { Alternative, Body, Definition, Field, Mark, Shape }
import ./values { Atom }
import ./writable { Unwritable, max_code_points }

// A page's file name has to fit in 255 bytes.
const max_page_name_size = 200

const quotes_hint = "a name with a space needs quotes"

type Name { text: Text, offset: Size }
type Mention { text: Text, offset: Size, is_patched: Bool = false }

// A mistake in the syntax ends the reading, as a failure. Any other goes in `problems`, so that one
// run reports them all. `mentions` has each use of a type's name, which may precede its definition.
// `subject` is the name of the type or operation that's being read.
type Parser {
  input: scan.Scanner,
  service: Service = Service {},
  has_heading: Bool = false,
  subject: Text = "",
  mentions: List<Mention> = [],
  page_names: Set<Text> = Set(),
  problems: List<Problem> = [],
}

pub fn parse(source: Str) -> Service {
  var parser = Parser { input: scan.new(source, scan.Comments { line: "#" }) }
  parser.description() catch failure {
    problem = match failure {
      Problem(problem) => problem
      TooDeep(_) => parser.problem_here("this nests too deeply to read")
    }

    parser.problems.push(problem)
  }

  fail_if_any(take parser.problems)
  take parser.service
}

fn Parser.description(edit self) {
  while @input.skip_to_token() is not none { @declaration() }

  for mention in @mentions {
    if not @service.types.has(mention.text) {
      purpose = if mention.is_patched { " to patch" } else { "" }
      @problems.push(Problem {
        offset: mention.offset,
        message: "there's no type named {mention.text}{purpose}",
      })
    }
  }
}

fn Parser.declaration(edit self) {
  doc = @doc()
  if @eat_keyword("type") {
    name = @page_name("type")
    @expect_token("=")
    shape = @shape(name.text.lower_ascii())
    @define(name, :plain(shape), doc)
  } else if @eat_keyword("variant") {
    name = @page_name("type")
    alternatives = @alternatives()
    if alternatives.is_empty() { @report(name.offset, "{name.text} needs an alternative") }
    @define(name, :variant(alternatives), doc)
  } else if @eat_keyword("operation") {
    operation = @operation(doc)
    @service.operations.push(operation)
  } else if @eat_keyword("service") {
    @heading(doc)
  } else {
    fail @problem_here("expected service, operation, type or variant")
  }
}

// Reads a name that a file will be named after. Some disks ignore case, so this does too.
fn Parser.page_name(edit self, what: Str) -> Name {
  offset = @next_offset()
  text: Text = @input.eat_word(name_bytes)
  if not (text.get(0) is some(first) and first.is_letter()) {
    fail Problem { offset, message: "expected the {what}'s name, which starts with a letter" }
  }

  if text.size > max_page_name_size {
    @report(offset, "this name is too long: the limit is {max_page_name_size} characters")
  }

  if not @page_names.add("{what} {text.lower_ascii()}") {
    @report(offset, "another {what} is named {text}, if case is ignored")
  }

  @subject = text
  Name { text, offset }
}

fn Parser.define(edit self, name: Name, take body: Body, take doc: Text) {
  if is_built_in(name.text) {
    @report(name.offset, "{name.text} is the name of a built-in type")
  }

  @service.types[name.text] = Definition { body, doc, offset: name.offset }
}

fn Parser.alternatives(edit self) -> List<Alternative> {
  tag: Text? = if @eat_keyword("by") { @member_name().text } else { none }
  @expect_token("\{")
  var alternatives = List<Alternative>(), names = Set<Text>(), lacks_comma = false
  while not @input.eat_token("}") {
    doc = @doc()
    @refuse_modified_alternative()
    name = @new_member_name(edit names)
    if lacks_comma and not @begins_line(name.offset) {
      fail Problem {
        offset: name.offset,
        message: "expected a comma between alternatives, and {quotes_hint}",
      }
    }

    content: Shape? = if @input.eat_token(":") { @shape(name.text) } else { none }
    shape = if tag is some(field) {
      @tagged(field, name, content)
    } else {
      wrapped(name.text, content)
    }

    alternatives.push(Alternative { name: name.text, shape, doc })
    lacks_comma = not @input.eat_token(",")
  }

  alternatives
}

// An alternative that's sent as "name", or as {"name": content}.
fn wrapped(name: Str, take content: Shape?) -> Shape {
  shape = content else return constant(name)
  :record([Field { name, shape }])
}

// An alternative that's sent as {"tag": "name", ...its own fields}.
fn Parser.tagged(edit self, tag: Str, name: Name, take content: Shape?) -> Shape {
  var fields: List<Field> = [Field { name: tag, shape: constant(name.text) }]
  match content {
    none => {}
    some(:record(own)) => {
      if own.any(field => field.name == tag) {
        @report(name.offset, "{name.text} can't have a field {tag}, which is its variant's tag")
      }

      fields.extend(own)
    }
    some(_) =>
      @report(name.offset, "{name.text} needs fields in braces, to go beside the tag {tag}")
  }

  :record(fields)
}

fn Parser.report(edit self, offset: Size, take message: Text) {
  @problems.push(Problem { offset, message })
}
