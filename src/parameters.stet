// Which types a parameter may have, and what's sent for it. That's plain text, which has no room
// for a record.
import ./headers { Role, is_json_label, role_of }
import ./problems { Problem }
import ./scalars { Scalar }
import ./service { Location, Operation, Parameter, Service }
import ./types { Body, Field, Shape, Types }
import ./values { Atom }

// Every type has to have a finite value, or following its name may never end.
pub fn parameter_problems(service: Service) -> List<Problem> {
  service.operations.flat_map(operation => operation.parameters.filter_map(parameter => {
    mistake(service, operation, parameter).map(message => Problem {
      offset: parameter.offset,
      message: "{parameter.field.name} {message}",
    })
  }))
}

// Returns the operation's parameters in one location, as its commands have them.
pub fn fields_to_send(service: Service, operation: Operation, location: Location) -> List<Field> {
  operation.fields_in(location).map(field => {
    role = role_of(operation, location, field.name)
    Field {
      ..field,
      shape: shape_to_send(service, role, field),
      is_optional: field.is_optional and not role.has_default(service),
    }
  })
}

// Returns the shape that the parameter's examples are made from.
fn shape_to_send(service: Service, role: Role, field: Field) -> Shape {
  if role.real_value(service) is some(text)
      and resolved(service.types, field.shape) is :plain(:scalar(scalar))
      and scalar.is_any_text {
    return :scalar(Scalar(:exactly(text), field.name))
  }

  field.shape
}

fn mistake(service: Service, operation: Operation, parameter: Parameter) -> Text? {
  role = role_of(operation, parameter.location, parameter.field.name)
  shape = shape_to_send(service, role, parameter.field)
  var body = resolved(service.types, shape)
  if parameter.location == :query and body is :plain(:list(length, item)) {
    if length.low == 0 and not parameter.field.is_optional {
      return "has to be optional or have an item, since an empty list leaves it out of the query"
    }

    body = resolved(service.types, item)
  }

  if body is :plain(:nullable(_)) {
    return "can't be null or hold a null, since it's sent as text"
  }

  samples = plain_samples(body)
    else return "has to be a scalar, a variant of bare names, or in a query a list of those"
  if parameter.location == :path and samples.any(sample => sample is :text("" | "." | "..")) {
    return "needs a sample that can stand in a path"
  }

  if parameter.location == :header
      and samples.any(sample => sample is :text(text) and text.trim() != text) {
    return "needs a sample with no space at either end, since HTTP drops those from a header"
  }

  // Of a variant of bare names, a header only ever has the first.
  if role == :body_label and not (samples[0] is :text(label) and is_json_label(label)) {
    return "needs a sample that's a JSON Content-Type: application/json, or one that ends in +json"
  }

  none
}

// Follows names that only stand for other names.
fn resolved(types: Types, shape: Shape) -> Body {
  var body = Body.plain(shape)
  while body is :plain(:named(name)) {
    body = (types.get(name) else panic("the parser checks each name")).body
  }

  body
}

// Returns all that an example may hold, or none if that could be a list or a record.
fn plain_samples(body: Body) -> List<Atom>? {
  shapes: List<Shape> = match body {
    :plain(shape) => [shape]
    :variant(alternatives) => alternatives.map(alternative => alternative.shape)
  }

  var samples = List<Atom>()
  for shape in shapes {
    :scalar(scalar) = shape else return none
    samples.push(scalar.sample())
  }

  samples
}
