// The headers that get special treatment, since HTTP or curl gives them a meaning.
import url
import ./service { Location, Operation, Service }

// What RFC 9110 allows in a header's name.
const name_bytes = ascii_set_where(c => c.is_letter() or c.is_digit() or "!#$%&'*+-.^_`|~".has(c))

// What a body is labeled with, unless the description says otherwise.
pub const json_label = "application/json"

// Says why no header parameter may have this name, if that's so.
pub fn header_name_mistake(name: Str) -> Text? {
  if name.skip(0, name_bytes) < name.size { return "{name} can't be the name of a header" }

  // An invented value would cut the body short, or leave the server waiting for more.
  if name.lower_ascii() is "content-length" | "transfer-encoding" {
    return "{name} can't be a parameter, since it depends on the body"
  }

  none
}

// What a parameter is to its request. A Content-Type is ordinary if there's no body to label.
pub type Role = ordinary | accept | host | user_agent | authorization | body_label

pub fn role_of(operation: Operation, location: Location, name: Str) -> Role {
  if location != :header { return :ordinary }
  match name.lower_ascii() {
    "accept" => :accept
    "host" => :host
    "user-agent" => :user_agent
    "authorization" => :authorization
    "content-type" if operation.request is not none => :body_label
    else => :ordinary
  }
}

// Whether leaving it out would send another value, which its type may not allow.
pub fn Role.has_default(self, service: Service) -> Bool {
  match self {
    :accept | :host | :user_agent | :body_label => true
    :authorization => url.parse(service.address) is some(parts) and parts.userinfo is not none
    :ordinary => false
  }
}

// What to send in place of an invented text, if a server would refuse that.
pub fn Role.real_value(self, service: Service) -> Text? {
  match self {
    :accept | :body_label => json_label
    :host => service.host()
    :user_agent | :authorization | :ordinary => none
  }
}

// Whether this value of Content-Type says that the body is JSON.
pub fn is_json_label(label: Str) -> Bool {
  media_type = label.cut(';').0.trim_end_chars(" ").lower_ascii()
  media_type == json_label or media_type.ends_with("+json")
}
