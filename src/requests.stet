// An operation's example requests, as curl commands.
import shlex
import ./examples { Recipe, check_examples, example, recipes_for }
import ./headers { is_json_label, json_label, role_of }
import ./parameters { fields_to_send }
import ./patch_validity { are_patch_samples }
import ./patches { patch_recipes }
import ./reference { Reference }
import ./samples { Sample, are_samples_of, samples_from }
import ./service { Location, Operation, Payload, placeholder }
import ./sizes { Sizes }
import ./types { Field }
import ./values { Value }

// Linux allows an argument 128 KiB.
const max_body_argument_bytes = 100_000

const json_label_option = header_option("Content-Type", json_label)

// A parameter with one value. A list in a query is an argument for each of its items.
type Argument { location: Location, name: Text, text: Text }

// Each parameter has examples of its own, since an example only fills in a named type once. Only
// the fuller request has those that can be left out.
fn parameter_recipes(field: Field) -> List<Recipe> {
  if field.is_optional { return [:fuller(field.shape)] }
  [:smallest(field.shape), :fuller(field.shape)]
}

fn body_recipes(requests: Sizes, payload: Payload) -> List<Recipe> {
  match payload {
    :whole(shape) => recipes_for(requests.types, shape)
    :patch(name, _) => patch_recipes(requests, name)
  }
}

// Fails if any example in the operation's commands is refused.
pub fn check_request(reference: Reference, operation: Operation) {
  for location in Location.all {
    for field in fields_to_send(reference.service, operation, location) {
      check_examples(reference.requests, parameter_recipes(field))
    }
  }

  if operation.request is some(request) {
    check_examples(reference.requests, body_recipes(reference.requests, request.payload))
  }
}

pub fn request_samples(reference: Reference, operation: Operation) -> List<Sample> {
  claim before example(sizes, _) { sizes.side == :request }
  claim if succeeds and operation.request is some(request) {
    are_commands_for(reference, request.payload, result)
  }

  address = reference.service.address
  var required = List<Argument>(), all = List<Argument>()
  for location in Location.all {
    for field in fields_to_send(reference.service, operation, location) {
      for recipe in parameter_recipes(field) {
        arguments = arguments_from(location, field, example(reference.requests, recipe))
        if recipe is :smallest(_) { required += arguments } else { all += arguments }
      }
    }
  }

  request = operation.request else return [
    Sample { purpose: :smallest, text: command(address, operation, required, none) },
    Sample { purpose: :fuller, text: command(address, operation, all, none) },
  ]

  bodies = samples_from(reference.requests, body_recipes(reference.requests, request.payload))

  // allow(slow-guard): a command reads all of its arguments anyway.
  bodies.map(body => Sample {
    purpose: body.purpose,
    text: command(
      address,
      operation,
      if body.purpose is :fuller { all } else { required },
      body.text,
    ),
  })
}

// There's a command for each example of the body, which is valid in a request.
pub spec fn are_commands_for(reference: Reference, payload: Payload, commands: [Sample]) -> Bool {
  any bodies: List<Sample> {
    send_each(commands, bodies) and match payload {
      :whole(shape) => are_samples_of(reference.requests, shape, bodies)
      :patch(name, _) => are_patch_samples(reference.requests, name, bodies)
    }
  }
}

pub spec fn send_each(commands: [Sample], bodies: [Sample]) -> Bool {
  commands.size == bodies.size and every at, body in bodies {
    commands[at].purpose == body.purpose and sends(commands[at].text, body.text)
  }
}

// The body is on curl's standard input, or in an argument that's short enough for Linux to pass.
pub spec fn sends(command: Str, body: Str) -> Bool {
  command.bytes.ends_with("--data-binary @- <<'JSON'\n" + body.bytes + "\nJSON")
    or (body.size < 128 * 1024
      and shlex.quote(body) returns _
      and command.bytes.ends_with("--data " + shlex.quote(body)))
}

fn arguments_from(location: Location, field: Field, value: Value) -> List<Argument> {
  plain_texts(value).map(text => Argument { location, name: field.name, text })
}

fn plain_texts(value: Value) -> List<Text> {
  match value {
    :sample(scalar) => if scalar.sample() is :text(text) { [text] } else { [value.json()] }
    :list(items) => items.flat_map(item => plain_texts(item))
    :null | :object(_) => panic("a parameter that could hold null or a record has been refused")
  }
}

fn command(address: Str, operation: Operation, arguments: [Argument], body: Str?) -> Text {
  // This is a check on role_of too, so it doesn't use that.
  require body is none or every argument in arguments {
    if argument.location == :header and argument.name.equals_no_case_ascii("Content-Type") {
      is_json_label(argument.text)
    }
  }

  claim if body is some(text) { sends(result, text) }

  // With -X HEAD, curl would wait for a body that never comes.
  method: Text = match operation.method {
    :head => " --head"
    :get if body is none => ""
    else => " -X {operation.method.word}"
  }

  var lines: List<Text> = [
    "curl{method} {shlex.quote(address + target(operation.path, arguments))}",
  ]

  headers = arguments.filter(argument => argument.location == :header)
  for header in headers { lines.push(header_option(header.name, header.text)) }
  if body is some(text) {
    if not headers.any(header => role_of(operation, :header, header.name) == :body_label) {
      lines.push(json_label_option)
    }

    lines.push(body_option(text))
  }

  lines.join(" \\\n  ")
}

// Returns the path with its parameters filled in, and the query.
fn target(path: Str, arguments: [Argument]) -> Text {
  var filled: Text = path, query = List<Text>()
  for argument in arguments {
    encoded = argument.text.percent_encode()
    match argument.location {
      :path => filled = filled.replace(placeholder(argument.name), encoded)
      :query => query.push("{argument.name.percent_encode()}={encoded}")
      :header => {}
    }
  }

  if query.is_empty() { filled } else { "{filled}?{query.join("&")}" }
}

// To curl, "Name:" removes a header, and "Name;" sends an empty one.
fn header_option(name: Str, text: Str) -> Text {
  "-H " + shlex.quote(if text.is_empty() { "{name};" } else { "{name}: {text}" })
}

// No line of JSON is a bare word in capitals, so the body can't end the here-document early.
fn body_option(json: Str) -> Text {
  if json.size <= max_body_argument_bytes { return "--data {shlex.quote(json)}" }
  "--data-binary @- <<'JSON'\n{json}\nJSON"
}
