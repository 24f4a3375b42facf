// The words that may go before a field's name: `deprecated`, and a mark.
part of parser

// `mark` is none for `deprecated`.
type Modifier { mark: Mark?, offset: Size }

fn Modifier.word(self) -> Str { @mark?.name else "deprecated" }
fn Modifier.is_deprecated(self) -> Bool { @mark is none }

// Looks at the next word without reading it. Before a colon or a question mark, it's just a name.
fn Parser.modifier_ahead(edit self) -> Modifier? {
  offset = @next_offset()
  var ahead = copy @input
  word = ahead.eat_word(name_bytes)
  mark = Mark.from_name(word)
  if mark is none and word != "deprecated" { return none }
  if ahead.skip_to_token() is some(':' | '?') { return none }
  Modifier { mark, offset }
}

fn Parser.modifiers(edit self) -> List<Modifier> {
  var modifiers = List<Modifier>()
  while @modifier_ahead() is some(modifier) {
    @expect_token(modifier.word())
    modifiers.push(modifier)
  }

  modifiers
}

// Returns whether the field is deprecated, and its mark. The modifiers have to be in that order.
fn Parser.marking(edit self, modifiers: [Modifier]) -> (Bool, Mark?) {
  is_deprecated = modifiers is [first, ..] and first.is_deprecated()
  marks = if is_deprecated { modifiers[1..] } else { modifiers }
  for at, modifier in marks {
    if modifier.is_deprecated() {
      fail Problem {
        offset: modifier.offset,
        message: "deprecated goes before a field's mark, and only once",
      }
    }

    if at == 1 { @report(modifier.offset, "a field can only have one mark") }
  }

  (is_deprecated, marks.first()?.mark)
}

// If those just read are at the end of a field's line, they would silently go to the next field.
fn Parser.refuse_trailing(edit self, modifiers: [Modifier]) {
  first = modifiers.first() else return
  name_offset = @next_offset()
  has_name = @input.peek_byte() is some(next)
    and begins_name(next)
    and not @input.text[first.offset..name_offset].has('\n')

  // A comma that begins a line isn't part of the field before it.
  if not has_name and @line_before(first.offset).trim() is not "" | "," {
    fail Problem {
      offset: first.offset,
      message: "{first.word()} goes before its field, and not after it",
    }
  }
}

// The author of `server archived` more likely meant a mark than two alternatives.
fn Parser.refuse_modified_alternative(edit self) {
  modifier = @modifier_ahead() else return
  word = modifier.word()
  after = @input.rest[word.size..]
  if after.get(after.skip(0, blanks)) is some(next) and begins_name(next) {
    fail @problem_here(
      "{word} only marks a field, so put a comma after it if it's a name, and {quotes_hint}"
    )
  }
}

fn Parser.refuse_deprecated_parameter(edit self) {
  if @modifier_ahead() is some(modifier) and modifier.is_deprecated() {
    fail @problem_here("a parameter can't be deprecated")
  }
}
