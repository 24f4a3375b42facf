// A whole description: a web service, with its operations and its types.
import ./types { Field, Shape, Types }

// `address` has no final slash, and each operation's path begins with one.
pub data Service {
  title: Text = "API",
  address: Text = "https://api.example.com",
  doc: Text = "",
  operations: List<Operation> = [],
  types: Types = Map(),
}

// The address's host and any port, as they're written. url.parse would give the port as a number.
pub fn Service.host(self) -> Text {
  after_scheme = @address.cut_text("://").1 else panic("the parser checks the address")
  (first, after_user) = after_scheme.cut('/').0.cut_last('@')
  after_user else first
}

pub table Method | word: Str {
  get            | "GET"
  head           | "HEAD"
  post           | "POST"
  put            | "PUT"
  patch          | "PATCH"
  delete         | "DELETE"
  options        | "OPTIONS"
}

// `path` has each path parameter's name in braces. An offset is a position in the description.
pub data Operation {
  name: Text,
  method: Method,
  path: Text,
  doc: Text,
  offset: Size,
  parameters: List<Parameter> = [],
  request: RequestBody? = none,
  responses: List<Response> = [],
}

pub type Location = path | query | header
pub data Parameter { location: Location, field: Field, offset: Size }

// A patch has some of the fields of the record that it names.
pub type Payload = whole(Shape) | patch(name: Text, offset: Size)
pub data RequestBody { payload: Payload, doc: Text }

pub type Status = Int where 100 <= it <= 599
pub data Response { status: Status, body: Shape?, doc: Text }

pub fn Operation.fields_in(self, location: Location) -> List<Field> {
  @parameters.filter_map(parameter => {
    if parameter.location == location { parameter.field } else { none }
  })
}

// How a parameter is written in a path.
pub fn placeholder(name: Str) -> Text { "\{{name}}" }
