// The index, and a page for each operation and each type.
import markup
import ./examples { check_examples, example, recipes_for }
import ./fragments { describe, field_table, figures, link, paragraphs, row }
import ./own_pages { Page, framed_index, framed_operation, framed_type, route }
import ./page_contents {
  is_examples_section, is_operation_page, is_request_section, is_response_section, is_type_page,
  shows_operation, shows_request, shows_response, shows_type,
}
import ./patches { patch_fields }
import ./problems { Invalid, Problem }
import ./reference { Reference }
import ./requests { check_request, request_samples }
import ./samples { json_samples }
import ./service { Location, Operation, Payload, Response, Service }
import ./types { Body, Definition, Shape, Types }
import ./usage { Usage, Use }
import ./writable { Unwritable }

pub fn pages_of(reference: Reference) -> List<Page> {
  // Nothing is refused here but an example that's beyond the limits.
  claim fails == example failed _
  claim if succeeds {
    every operation in reference.service.operations {
      any page in result { is_operation_page(reference, operation, page) }
    }
  }

  claim if succeeds {
    every name, _ in reference.service.types {
      any page in result { is_type_page(reference, name, page) }
    }
  }

  // The check comes first, since the pages before one that's refused could fill memory.
  check_all_examples(reference)
  all_pages(reference) catch _ { panic("a page has an example that wasn't checked") }
}

fn check_all_examples(reference: Reference) {
  types = reference.service.types
  for operation in reference.service.operations {
    {
      check_request(reference, operation)
      for response in operation.responses {
        if response.body is some(shape) {
          check_examples(reference.responses, recipes_for(types, shape))
        }
      }
    } catch reason {
      fail unwritable(operation.name, operation.offset, reason)
    }
  }

  for name, definition in types {
    shape = Shape.named(name)
    recipes = recipes_for(types, shape)
    {
      check_examples(reference.requests, recipes)
      check_examples(reference.responses, recipes)
    } catch reason {
      fail unwritable(name, definition.offset, reason)
    }
  }
}

fn unwritable(name: Str, offset: Size, reason: Unwritable) -> Invalid {
  Invalid { problems: [Problem { offset, message: "an example for {name} {reason.message}" }] }
}

fn all_pages(reference: Reference) -> List<Page> {
  service = reference.service
  var pages: List<Page> = [framed_index(service, index(service))]
  for operation in service.operations { pages.push(operation_page(reference, operation)) }

  usage = Usage(service)
  for name, definition in service.types {
    pages.push(type_page(reference, name, definition, usage.of(name)))
  }

  pages
}

fn operation_page(reference: Reference, operation: Operation) -> Page {
  claim if succeeds { is_operation_page(reference, operation, result) }

  framed_operation(reference.service, operation, operation_content(reference, operation))
}

fn type_page(reference: Reference, name: Str, definition: Definition, uses: [Use]) -> Page {
  claim if succeeds { is_type_page(reference, name, result) }

  framed_type(reference.service, name, type_content(reference, name, definition, uses))
}

fn index(service: Service) -> Html {
  var html: Html = "<p><code>{service.address}</code></p>\n{paragraphs(service.doc)}"
  html.add(table_section("Operations", service.operations.map(operation => {
    row(link(:operation(operation.name)), "{route(operation)}{summary(operation.doc)}")
  })))

  html.add(
    table_section(
      "Types",
      service.types.map((name, definition) => row(link(:data_type(name)), summary(definition.doc))),
    )
  )
  html
}

fn summary(doc: Str) -> Html { paragraphs(doc.cut_text("\n\n").0) }

fn table_section(title: Str, rows: [Html]) -> Html {
  if rows.is_empty() { "" } else { "<h2>{title}</h2>\n<table>\n{rows}</table>\n" }
}

table parameters_title(location: Location) -> Str {
  :path   => "Path parameters"
  :query  => "Query parameters"
  :header => "Headers"
}

fn operation_content(reference: Reference, operation: Operation) -> Html {
  claim if succeeds { shows_operation(reference, operation, result.text()) }

  var html = paragraphs(operation.doc)
  html.add(request_section(reference, operation))
  for at, response in operation.responses {
    invariant shows_request(reference, operation, html.text())
    invariant every earlier in operation.responses[..at] {
      shows_response(reference, earlier, html.text())
    }

    spec before = html.text()
    section = response_section(reference, response)
    html.add(section)
    prove html.text().contains(section.text())
    prove every part: Text {
      if before.contains(part) { html.text().contains(part) }
    }
  }

  html
}

fn request_section(reference: Reference, operation: Operation) -> Html {
  claim before example(sizes, _) { sizes.side == :request }
  claim if succeeds { is_request_section(reference, operation, result.text()) }

  description = describe_request(reference.service.types, operation)
  "<h2>Request</h2>\n{description}{figures(request_samples(reference, operation))}"
}

fn describe_request(types: Types, operation: Operation) -> Html {
  var html: Html = ""
  for location in Location.all {
    fields = operation.fields_in(location)
    if not fields.is_empty() {
      html.add("<h3>{parameters_title(location)}</h3>{field_table(fields, :request)}")
    }
  }

  if operation.request is some(request) {
    html.add(
      "<h3>Body</h3>\n{paragraphs(request.doc)}<div>{describe_payload(types, request.payload)}</div>\n"
    )
  }

  html
}

fn describe_payload(types: Types, payload: Payload) -> Html {
  match payload {
    :whole(shape) => describe(shape, :request)
    :patch(name, _) => {
      fields = field_table(patch_fields(types, name), :request)
      "patch of {link(:data_type(name))}: an object with at least one of these fields{fields}"
    }
  }
}

fn response_section(reference: Reference, response: Response) -> Html {
  claim if succeeds { is_response_section(reference, response, result.text()) }

  heading: Html = "<h2>Response {response.status}</h2>\n{paragraphs(response.doc)}"
  shape = response.body else return "{heading}<p>No body.</p>\n"
  examples = figures(json_samples(reference.responses, shape))
  "{heading}<div>Body: {describe(shape, :response)}</div>\n{examples}"
}

fn type_content(reference: Reference, name: Str, definition: Definition, uses: [Use]) -> Html {
  claim if succeeds { shows_type(reference, name, result.text()) }

  Html.join([
    paragraphs(definition.doc),
    body_section(definition.body),
    examples_section(reference, name),
    uses_section(uses),
  ])
}

fn body_section(body: Body) -> Html {
  match body {
    :plain(:record(fields)) if not fields.is_empty() => "<h2>Fields</h2>{field_table(fields, none)}"
    :plain(shape) => "<h2>Definition</h2>\n<div>{describe(shape, none)}</div>\n"
    :variant(alternatives) => table_section("Alternatives", alternatives.map(alternative => {
      row(
        "<code>{alternative.name}</code>",
        "{paragraphs(alternative.doc)}{describe(alternative.shape, none)}",
      )
    }))
  }
}

fn examples_section(reference: Reference, name: Str) -> Html {
  claim if succeeds { is_examples_section(reference, name, result.text()) }

  sent = json_samples(reference.requests, :named(name))
  received = json_samples(reference.responses, :named(name))
  if sent == received { return "<h2>Examples</h2>\n{figures(sent)}" }
  "<h2>In a request</h2>\n{figures(sent)}<h2>In a response</h2>\n{figures(received)}"
}

fn uses_section(uses: [Use]) -> Html {
  if uses.is_empty() { return "<h2>Used by</h2>\n<p>No operation or type.</p>\n" }
  table_section("Used by", uses.map(use => row(link(use.user), "{use.place}")))
}
