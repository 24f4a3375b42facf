// Names, numbers, quoted texts and documentation.
part of parser

const name_bytes = ascii_set_where(c => c is 'a'..='z' | 'A'..='Z' | '0'..='9' | '_' | '-')
const digits = ascii_set("0123456789")
const blanks = ascii_set(" \t")
const special_in_quotes = ascii_set_where(c => c is '"' | '\\' | 0..=31 | 127)

fn Parser.next_offset(edit self) -> Size {
  _ = @input.skip_to_token()
  @input.offset()
}

fn Parser.problem_here(edit self, take message: Text) -> Problem {
  Problem { offset: @next_offset(), message }
}

fn Parser.expect_token(edit self, token: Str) {
  if not @input.eat_token(token) { fail @problem_here("expected {token}") }
}

fn Parser.eat_keyword(edit self, keyword: Str) -> Bool { @input.eat_keyword(keyword, name_bytes) }

// Returns what comes before `offset` on its line.
fn Parser.line_before(self, offset: Size) -> Str {
  (earlier, same_line) = @input.text[..offset].cut_last('\n')
  same_line else earlier
}

fn Parser.begins_line(self, offset: Size) -> Bool { @line_before(offset).is_blank() }

// Reads any lines that begin with ///.
fn Parser.doc(edit self) -> Text {
  var lines = List<Text>()
  loop {
    offset = @next_offset()
    if not @input.eat("///") { break }

    // At the end of a field's line, it would silently describe the next field.
    if not @begins_line(offset) {
      fail Problem { offset, message: "/// goes on a line of its own, above what it describes" }
    }

    lines.push(@input.eat_until('\n').trim())
  }

  lines.join("\n")
}

// Control characters are refused, since a quoted text may end up in a header or a shell command.
fn Parser.quoted(edit self) -> Text {
  if not @input.eat_token("\"") { fail @problem_here("expected a text in quotes") }
  var text = ""
  loop {
    text.add(@input.eat_until_one_of(special_in_quotes))
    if @input.eat("\"") { return text }
    if @input.eat(`\"`) {
      text.push('"')
    } else if @input.eat(`\\`) {
      text.push('\\')
    } else {
      fail Problem { offset: @input.offset(), message: `expected a closing quote, \" or \\` }
    }
  }
}

fn begins_name(byte: u8) -> Bool { byte == '"' or name_bytes.has(byte) }

// Reads the name of a field or an alternative, which may be in quotes.
fn Parser.member_name(edit self) -> Name {
  offset = @next_offset()
  text: Text = if @input.peek_byte() == '"' { @quoted() } else { @input.eat_word(name_bytes) }
  if text.is_empty() { fail Problem { offset, message: "expected a name" } }
  Name { text, offset }
}

fn Parser.new_member_name(edit self, edit taken: Set<Text>) -> Name {
  name = @member_name()
  if not taken.add(name.text) { @report(name.offset, "{name.text} is given twice") }
  name
}

// Reads the text of a number, which may be empty. It stops at the dots of a range.
fn Parser.numeral(edit self) -> Text {
  start = @next_offset()
  _ = @input.eat("-")
  @input.skip_while(digits)
  if not @input.rest.starts_with("..") and @input.eat(".") { @input.skip_while(digits) }
  text: Text = @input.text_since(start)
  if not text.is_empty() and runs_on(@input.rest) {
    fail Problem {
      offset: start,
      message: "expected a number in plain digits, as in -1000 or 0.25",
    }
  }

  text
}

// Whether this goes on from a number, as in 1e5 or 1,000. It could be taken for the next name.
fn runs_on(rest: [u8]) -> Bool {
  match rest {
    [',', next, ..] => next.is_digit()
    [next, ..] => name_bytes.has(next)
    [] => false
  }
}

fn Parser.integer(edit self) -> Int {
  offset = @next_offset()
  @numeral().to_int()
    else fail Problem { offset, message: "expected a whole number of at most 64 bits" }
}

fn Parser.count(edit self) -> Size {
  offset = @next_offset()
  Size.of(@integer()) else fail Problem { offset, message: "expected a length from 0 to 2^56" }
}

fn Parser.number(edit self) -> Finite {
  offset = @next_offset()
  @numeral().to_float() else fail Problem { offset, message: "expected a number" }
}
