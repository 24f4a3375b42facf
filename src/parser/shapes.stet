// Scalars, ranges, lists and records.
part of parser

type BuiltIn = bool | int | number | text | list | nullable | patch

fn is_built_in(name: Str) -> Bool {
  BuiltIn.from_name(name) is not none or Format.from_name(name) is not none
}

fn constant(text: Str) -> Shape { :scalar(Scalar(:exactly(text), text)) }

// `label` is the name of the field or the type that the shape belongs to.
fn Parser.shape(edit self, label: Str) -> Shape {
  max_depth 1000  // Deeper input could overflow the stack.

  offset = @next_offset()
  if @input.peek_byte() == '{' { return :record(@fields()) }
  if @input.peek_byte() == '"' { return constant(@quoted()) }

  word: Text = @input.eat_word(name_bytes)
  if word.is_empty() { fail Problem { offset, message: "expected a type" } }
  if Format.from_name(word) is some(format) { return @scalar(:formatted(format), label) }
  built_in = BuiltIn.from_name(word) else {
    @mentions.push(Mention { text: word, offset })
    return :named(word)
  }

  kind: Kind = match built_in {
    :bool => :boolean
    :int => {
      (low, high) = @range(parser => parser.integer())
      :integer(IntRange { low, high })
    }
    :number => {
      (low, high) = @range(parser => parser.number())
      :number(NumberRange { low, high })
    }
    :text if @input.skip_to_token() != '(' and not @input.rest.starts_with("e.g.") =>
      return :scalar(Scalar.any_text(label))
    :text => {
      length = @length()
      if length.low > max_code_points {
        @report(offset, "a text in {@subject} {Unwritable.too_much_text.message}")
      }

      :text(length)
    }
    :list => {
      length = @length()
      if not @eat_keyword("of") { fail @problem_here("expected of, as in list of text") }
      return :list(length, @shape(label))
    }
    :nullable => return :nullable(@shape(label))
    :patch => fail Problem { offset, message: "a patch can only stand directly after request:" }
  }

  @scalar(kind, label)
}

// Reads the author's own sample, if there is one.
fn Parser.scalar(edit self, kind: Kind, label: Str) -> Shape {
  if not @input.eat_token("e.g.") { return :scalar(Scalar(kind, label)) }

  offset = @next_offset()
  sample: Atom = match kind {
    :boolean => :boolean(@boolean())
    :integer(_) => :integer(@integer())
    :number(_) => :number(@number())
    :text(_) | :formatted(_) | :exactly(_) => :text(@quoted())
  }

  if Scalar.with_sample(kind, sample) is some(scalar) { return :scalar(scalar) }
  @report(offset, "this sample isn't a value of its type")
  :scalar(Scalar(kind, label))
}

fn Parser.boolean(edit self) -> Bool {
  if @eat_keyword("true") { return true }
  if @eat_keyword("false") { return false }
  fail @problem_here("expected true or false")
}

// Reads (low..high). Either end may be left out, and so may all of it.
fn Parser.range<T: Ordered + Plain>(
  edit self,
  read_end: fn(edit Parser) -> T fails Problem,
) -> (T?, T?) {
  offset = @next_offset()
  if not @input.eat_token("(") { return (none, none) }

  low: T? = if @input.skip_to_token() == '.' { none } else { read_end(edit self) }
  @expect_token("..")
  if @input.peek_byte() == '.' {
    fail Problem { offset, message: "a range has just two dots" }
  }

  high: T? = if @input.skip_to_token() == ')' { none } else { read_end(edit self) }
  @expect_token(")")
  if low is some(from) and high is some(to) and from > to {
    @report(offset, "this range is empty")
    return (none, none)
  }

  (low, high)
}

fn Parser.length(edit self) -> Length {
  (low, high) = @range(parser => parser.count())
  Length { low: low else 0, high }
}

fn Parser.fields(edit self) -> List<Field> {
  @expect_token("\{")
  var fields = List<Field>(), names = Set<Text>()
  while not @input.eat_token("}") {
    doc = @doc()
    modifiers = @modifiers()
    if not fields.is_empty() { @refuse_trailing(modifiers) }
    (is_deprecated, mark) = @marking(modifiers)
    name = @new_member_name(edit names).text
    fields.push(Field { ..@rest_of_field(name, doc), is_deprecated, mark })
    _ = @input.eat_token(",")
  }

  fields
}

// Reads what follows the name of a field or a parameter.
fn Parser.rest_of_field(edit self, name: Str, doc: Str) -> Field {
  is_optional = @input.eat_token("?")
  @expect_token(":")
  Field { name, shape: @shape(name), is_optional, doc }
}
