// What a page has to show, down to the bytes of its HTML. Only claims use this.
import ./examples { alternatives_of }
import ./own_pages { Page }
import ./reference { Reference }
import ./requests { are_commands_for }
import ./samples { Purpose, Sample, are_samples_of, is_alternative_sample }
import ./service { Operation, Response }
import ./sizes { Sizes }
import ./types { Alternative, Shape }

pub spec fn is_type_page(reference: Reference, name: Text, page: Page) -> Bool {
  page.name == "type-" + name + ".html" and shows_type(reference, name, page.html)
}

pub spec fn is_operation_page(reference: Reference, operation: Operation, page: Page) -> Bool {
  page.name == "operation-" + operation.name + ".html"
    and shows_operation(reference, operation, page.html)
}

// Examples under "In a request" are valid in a request, and those under "Examples" are valid in a
// response as well. A Reference's `requests` and `responses` are proved to be for those sides.
pub spec fn is_examples_section(reference: Reference, name: Text, html: [u8]) -> Bool {
  any sent: List<Sample> {
    are_samples_of(reference.requests, :named(name), sent) and any received: List<Sample> {
      are_samples_of(reference.responses, :named(name), received)
        and html
          == if sent == received {
            "<h2>Examples</h2>\n" + figures_markup(sent)
          } else {
            "<h2>In a request</h2>\n"
              + figures_markup(sent)
              + "<h2>In a response</h2>\n"
              + figures_markup(received)
          }
    }
  }
}

pub spec fn shows_type(reference: Reference, name: Text, page: [u8]) -> Bool {
  any section: Text {
    is_examples_section(reference, name, section) and page.contains(section)
  }
}

pub spec fn shows_operation(reference: Reference, operation: Operation, page: [u8]) -> Bool {
  shows_request(reference, operation, page)
    and every response in operation.responses { shows_response(reference, response, page) }
}

pub spec fn shows_request(reference: Reference, operation: Operation, page: [u8]) -> Bool {
  any section: Text {
    is_request_section(reference, operation, section) and page.contains(section)
  }
}

pub spec fn shows_response(reference: Reference, response: Response, page: [u8]) -> Bool {
  any section: Text {
    is_response_section(reference, response, section) and page.contains(section)
  }
}

pub spec fn is_request_section(reference: Reference, operation: Operation, html: [u8]) -> Bool {
  request = operation.request else return html.starts_with("<h2>Request</h2>")
  html.starts_with("<h2>Request</h2>") and any commands: List<Sample> {
    are_commands_for(reference, request.payload, commands)
      and html.ends_with(figures_markup(commands))
  }
}

pub spec fn is_response_section(reference: Reference, response: Response, html: [u8]) -> Bool {
  heading = "<h2>Response " + signed_decimal(response.status) + "</h2>"
  shape = response.body else return html.starts_with(heading)
  html.starts_with(heading) and any samples: List<Sample> {
    are_samples_of(reference.responses, shape, samples) and html.ends_with(figures_markup(samples))
  }
}

// A figure for each sample, though one stands for the first two if they're the same.
pub spec fn figures_markup(samples: [Sample]) -> [u8] {
  if samples.size >= 2 and samples[0].text == samples[1].text {
    figure_markup("Example", samples[0].text) + captioned(samples[2..])
  } else {
    captioned(samples)
  }
}

pub spec fn captioned(samples: [Sample]) -> [u8] {
  last = samples.last() else return []
  captioned(samples[..samples.size - 1]) + figure_markup(caption_text(last.purpose), last.text)
}

pub spec fn caption_text(purpose: Purpose) -> [u8] {
  match purpose {
    :smallest => "Smallest example".bytes
    :fuller => "Fuller example".bytes
    :alternative(name) => "Alternative " + name.bytes
  }
}

// A browser drops a line break that comes straight after <pre>, so one there is written twice.
pub spec fn figure_markup(caption: [u8], text: [u8]) -> [u8] {
  "<figure><figcaption>"
    + caption.html_escaped()
    + "</figcaption><pre>"
    + (if text.starts_with("\n") { "\n" } else { "" })
    + text.html_escaped()
    + "</pre></figure>\n"
}

// What a reader must never miss: on a variant's page, each alternative has a figure of its own.
pub proof fn every_alternative_is_shown(reference: Reference, name: Text, page: Text, at: Int) {
  require shows_type(reference, name, page)
  require 0 <= at < alternatives_of(reference.service.types, :named(name)).size
  claim any sample: Sample {
    is_alternative_sample(
      reference.responses,
      alternatives_of(reference.service.types, :named(name))[at],
      sample,
    ) and page.bytes.contains(figure_markup(caption_text(sample.purpose), sample.text))
  }

  prove every samples: List<Sample> {
    if are_samples_of(reference.responses, :named(name), samples) {
      figures_markup(samples)
        .contains(figure_markup(caption_text(samples[2 + at].purpose), samples[2 + at].text))
    }
  } by {
    has_each_figure(samples[2..], at)
  }
}

proof fn has_each_figure(samples: [Sample], at: Int) {
  require 0 <= at < samples.size
  claim captioned(samples)
    .contains(figure_markup(caption_text(samples[at].purpose), samples[at].text))

  if at < samples.size - 1 { has_each_figure(samples[..samples.size - 1], at) }
}
