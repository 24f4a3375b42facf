// The pieces of HTML that pages share.
import json
import markup
import ./own_pages { file_name }
import ./page_contents { caption_text, captioned, figure_markup, figures_markup }
import ./samples { Purpose, Sample }
import ./scalars { Kind, Length }
import ./types { Field, Mark, Shape, Side }
import ./usage { Subject }

pub fn link(subject: Subject) -> Html {
  match subject {
    :operation(name) | :data_type(name) => "<a href='{file_name(subject)}'>{name}</a>"
  }
}

// An empty line ends a paragraph.
pub fn paragraphs(doc: Str) -> Html {
  var html: Html = ""
  for paragraph in doc.split_text("\n\n") {
    if not paragraph.is_blank() { html.add("<p>{paragraph}</p>\n") }
  }

  html
}

// Says in words what the shape's values are, with a table for a record's fields. Those are the
// fields that `side` sends, or all of them if it's none.
pub fn describe(shape: Shape, side: Side?) -> Html {
  match shape {
    :scalar(scalar) => describe_scalar(scalar.kind)
    :list(length, item) => "list{length_note(length, "item")} of {describe(item, side)}"
    :record(fields) => "object{field_table(fields, side)}"
    :nullable(inner) => "null or {describe(inner, side)}"
    :named(name) => link(:data_type(name))
  }
}

pub fn field_table(fields: [Field], side: Side?) -> Html {
  var rows = List<Html>()
  for field in fields {
    if side is some(sender) and not field.is_allowed(sender) { continue }
    note = presence(field.is_optional, field.mark)
    warning = if field.is_deprecated { ", deprecated" } else { "" }
    rows.push(
      row(
        "<code>{field.name}</code> <small>{note}{warning}</small>",
        "{describe(field.shape, side)}{paragraphs(field.doc)}",
      )
    )
  }

  if rows.is_empty() { "" } else { "\n<table>\n{rows}</table>\n" }
}

table presence(is_optional: Bool, mark: Mark?) -> Html {
  false | none          => "required"
  true  | none          => "optional"
  false | some(:server) => "set by the server"
  true  | some(:server) => "optional, set by the server"
  false | some(:client) => "required, only sent by the client"
  true  | some(:client) => "optional, only sent by the client"
  false | some(:fixed)  => "required, can't be changed"
  true  | some(:fixed)  => "optional, can't be changed"
}

pub fn row(heading: Html, content: Html) -> Html {
  "<tr><th scope='row'>{heading}</th><td>{content}</td></tr>\n"
}

fn describe_scalar(kind: Kind) -> Html {
  match kind {
    :boolean => "true or false"
    :integer(range) =>
      "whole number{range_note(range.low.map(n => "{n}"), range.high.map(n => "{n}"))}"
    :number(range) => "number{range_note(range.low.map(n => "{n}"), range.high.map(n => "{n}"))}"
    :text(length) => "text{length_note(length, "character")}"
    :formatted(format) => "{format.title}"
    :exactly(text) => "always <code>{json.quote(text)}</code>"
  }
}

fn length_note(length: Length, noun: Str) -> Text {
  low: Text? = if length.low == 0 { none } else { "{length.low}" }
  unit = if (length.high else length.low) == 1 { " {noun}" } else { " {noun}s" }
  range_note(low, length.high.map(n => "{n}"), unit)
}

fn range_note(low: Text?, high: Text?, unit: Str = "") -> Text {
  match (low, high) {
    (none, none) => ""
    (some(least), none) => " (at least {least}{unit})"
    (none, some(most)) => " (at most {most}{unit})"
    (some(least), some(most)) if least == most => " (exactly {most}{unit})"
    (some(least), some(most)) => " ({least} to {most}{unit})"
  }
}

// Where there's nothing to add to the smallest example, one figure stands for both.
pub fn figures(samples: [Sample]) -> Html {
  claim result.text() == figures_markup(samples)

  if samples is [smallest, fuller, ..] and smallest.text == fuller.text {
    return "{figure("Example", smallest.text)}{captioned_figures(samples[2..])}"
  }

  captioned_figures(samples)
}

fn captioned_figures(samples: [Sample]) -> Html {
  claim result.text() == captioned(samples)

  var html: Html = ""
  for sample in samples { html.add(figure(caption(sample.purpose), sample.text)) }

  html
}

fn caption(purpose: Purpose) -> Text {
  claim result == caption_text(purpose)

  match purpose {
    :smallest => "Smallest example"
    :fuller => "Fuller example"
    :alternative(name) => "Alternative {name}"
  }
}

fn figure(title: Str, text: Str) -> Html {
  claim result.text() == figure_markup(title, text)

  "<figure><figcaption>{title}</figcaption><pre>{text}</pre></figure>\n"
}
