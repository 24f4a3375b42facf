// Where each type is used.
import ./service { Service }
import ./types { Shape }

// What a page is about.
pub type Subject = operation(name: Text) | data_type(name: Text)

// `place` says where in the user it is, as in "field lines[].book" or "response 200".
pub data Use { user: Subject, place: Text }

pub type Usage { by_type: Map<Text, List<Use>> }

pub fn Usage.new(service: Service) -> Usage {
  var usage = Usage { by_type: Map() }
  for operation in service.operations {
    user = Subject.operation(operation.name)
    for parameter in operation.parameters {
      usage.add(user, "{parameter.location.name} {parameter.field.name}", parameter.field.shape)
    }

    match operation.request?.payload {
      some(:whole(shape)) => usage.add(user, "request", shape)
      some(:patch(name, _)) => usage.add(user, "request", :named(name))
      none => {}
    }

    for response in operation.responses {
      if response.body is some(shape) { usage.add(user, "response {response.status}", shape) }
    }
  }

  for name, definition in service.types {
    match definition.body {
      :plain(shape) => usage.add(:data_type(name), "", shape)
      :variant(alternatives) => for alternative in alternatives {
        usage.add(:data_type(name), "alternative {alternative.name}", alternative.shape)
      }
    }
  }

  usage
}

// Operations come first, and then types, in the order of the description.
pub fn Usage.of(self, name: Str) -> List<Use> { @by_type.get(name) else [] }

// `section` is a part of the user, if it has several, and `path` leads from there to `shape`.
fn Usage.add(edit self, user: Subject, section: Str, shape: Shape, path: Str = "") {
  match shape {
    :scalar(_) => {}
    :nullable(inner) if section.is_empty() and path.is_empty() and inner is :named(_) =>
      @add(user, "it or null", inner)
    :nullable(inner) => @add(user, section, inner, path)
    :list(_, item) => @add(user, section, item, "{path}[]")
    :record(fields) => for field in fields {
      @add(user, section, field.shape, "{path}.{field.name}")
    }
    :named(name) =>
      @by_type.get_or_insert(name, []).push(Use { user, place: place_name(section, path) })
  }
}

fn place_name(section: Str, path: Str) -> Text {
  if path.is_empty() {
    return if section.is_empty() { "another name for it" } else { section }
  }

  inner: Text = if path.has('.') { "field {path.trim_prefix(".")}" } else { "list items" }
  if section.is_empty() { inner } else { "{section}, {inner}" }
}
