// The types that have no parts, and the sample that stands for each in an example.
import ./formats { Format }
import ./scalar_validity { is_value_of }
import ./values { Atom }

// Each range includes both ends. An end that's none is open.
pub data IntRange { low: Int? = none, high: Int? = none }
  where if low is some(from) and high is some(to) { from <= to }

pub type Finite = F64 where it.is_finite()

pub data NumberRange { low: Finite? = none, high: Finite? = none }
  where if low is some(from) and high is some(to) { from <= to }

// How many characters a text may have, or how many items a list may.
pub data Length { low: Size = 0, high: Size? = none } where if high is some(to) { low <= to }

pub fn IntRange.has(self, number: Int) -> Bool {
  (@low else number) <= number <= (@high else number)
}

pub fn NumberRange.has(self, number: F64) -> Bool {
  number.is_finite() and (@low else number) <= number <= (@high else number)
}

pub fn Length.has(self, count: Int) -> Bool { @low <= count <= (@high else count) }

const formats_with_valid_samples = Format.all.filter(format => format.has(format.sample))

pub type Kind =
  | boolean
  | integer(IntRange)
  | number(NumberRange)
  | text(Length)
  | formatted(Format)
  | exactly(Text)

pub fn Kind.allows(self, atom: Atom) -> Bool {
  claim result == is_value_of(self, atom)

  match self {
    :boolean => atom is :boolean(_)
    :integer(range) => atom is :integer(number) and range.has(number)
    :number(range) => atom is :number(number) and range.has(number)
    :text(length) => atom is :text(text) and length.has(text.char_count())
    :formatted(format) => atom is :text(text) and format.has(text)
    :exactly(wanted) => atom is :text(text) and text == wanted
  }
}

// A text is only padded when its sample is asked for, since a few bytes can demand a long one.
// `is_any_text` says that it was written as `text`, with no range or sample.
pub type Scalar { pub readonly kind: Kind, unpadded: Atom, pub readonly is_any_text: Bool = false }
  claim if @kind is :text(length) {
    @unpadded is :text(words) and length.has(max(words.char_count(), length.low))
  } else {
    is_value_of(@kind, @unpadded)
  }

pub fn Scalar.sample(self) -> Atom {
  claim is_value_of(@kind, result)

  if @kind is :text(length) and @unpadded is :text(words) {
    return :text(words.pad_end(length.low, 'x'))
  }

  @unpadded
}

// How many code points its sample has, or 0 if that isn't a text.
pub fn Scalar.code_points(self) -> Size {
  claim result == if @sample() is :text(text) { utf8_chars(text).size } else { 0 }

  :text(words) = @unpadded else return 0
  if @kind is :text(length) { max(words.char_count(), length.low) } else { words.char_count() }
}

// Uses the author's own sample. Returns none if it isn't valid.
pub fn Scalar.with_sample(kind: Kind, sample: Atom) -> Scalar? {
  claim (result is not none) == is_value_of(kind, sample)
  claim if result is some(scalar) {
    identical(scalar.kind, kind) and identical(scalar.sample(), sample)
  }

  if kind.allows(sample) { Scalar { kind, unpadded: sample } } else { none }
}

// Invents a sample. `label` names what the scalar is for, and goes into a sample text.
pub fn Scalar.new(kind: Kind, label: Str) -> Scalar {
  claim identical(result.kind, kind)

  unpadded: Atom = match kind {
    :boolean => :boolean(true)
    :integer(range) => :integer(sample_integer(range))
    :number(range) => :number(sample_number(range))
    :text(length) => :text(sample_words(length, label))
    :formatted(format) => :text(sample_formatted(format))
    :exactly(text) => :text(text)
  }

  Scalar { kind, unpadded }
}

pub fn Scalar.any_text(label: Str) -> Scalar {
  Scalar { ..Scalar(:text(Length {}), label), is_any_text: true }
}

// A 1 suits a count, a page and an id better than a 0 does, so this is the valid number nearest 1.
fn sample_integer(range: IntRange) -> Int {
  claim range.has(result)

  if range.low is some(low) and low > 1 { return low }
  if range.high is some(high) and high < 1 { return high }
  1
}

// Prefers a number with a fraction, which tells the reader that it needn't be whole.
fn sample_number(range: NumberRange) -> F64 {
  claim range.has(result)

  if range.has(1.5) { return 1.5 }
  if range.has(0.5) { return 0.5 }
  range.low else range.high else panic("a range with no ends has 1.5")
}

fn sample_words(length: Length, label: Str) -> Text {
  phrase = "example {label}"
  if length.high is some(high) and phrase.char_count() > high { return label.first_chars(high) }
  phrase
}

fn sample_formatted(format: Format) -> Text {
  claim format.has(result)

  prove formats_with_valid_samples.has(format)
  format.sample
}
