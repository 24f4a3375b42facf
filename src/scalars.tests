fn sample_of(kind: Kind) -> Atom { Scalar(kind, "título").sample() }

test "an invented number is an everyday one, if the range has it" {
  expect sample_of(:integer(IntRange {})) == :integer(1)
  expect sample_of(:integer(IntRange { low: 18, high: 99 })) == :integer(18)
  expect sample_of(:integer(IntRange { high: -4 })) == :integer(-4)
  expect sample_of(:number(NumberRange {})) == :number(1.5)
  expect sample_of(:number(NumberRange { low: 0.0, high: 1.0 })) == :number(0.5)
  expect sample_of(:number(NumberRange { high: -2.25 })) == :number(-2.25)
}

test "an invented text is cut or padded by characters" {
  expect sample_of(:text(Length {})) == :text("example título")
  expect sample_of(:text(Length { high: 2 })) == :text("tí")
  expect sample_of(:text(Length { high: 0 })) == :text("")
  expect sample_of(:text(Length { low: 8, high: 8 })) == :text("títuloxx")
}

test "an invented sample is valid" (kind: Kind, label: Text) {
  // Generated lengths go up to 2^56, which no machine can hold.
  if kind is :text(length) and length.low > 100_000 { return }
  expect kind.allows(Scalar(kind, label).sample())
}

test "a range has its ends and nothing beyond them" {
  number = each(0..=5)
  is_inside = number is 2..=4
  expect Kind.integer(IntRange { low: 2, high: 4 }).allows(:integer(number)) == is_inside
  expect Kind.number(NumberRange { low: 2.0, high: 4.0 }).allows(:number(F64(number))) == is_inside
  expect Kind.text(Length { low: 2, high: 4 }).allows(:text("é".repeat(number))) == is_inside
}

test "an author's sample has to be valid" {
  expect Scalar.with_sample(:formatted(:date), :text("2024-02-29")) is not none
  expect Scalar.with_sample(:formatted(:date), :text("2023-02-29")) is none
  expect Scalar.with_sample(
    :formatted(each(Format.all)),
    :text(each("", "a", "a@", "a@b@c", "https:///")),
  ) is none
  expect Scalar.with_sample(:exactly("a"), :text("b")) is none
  expect Scalar.with_sample(:boolean, :integer(1)) is none
}
