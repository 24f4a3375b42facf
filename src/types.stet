// The data types that a description declares.
import ./scalars { Length, Scalar }

// Who sends a value: the client in a request, or the server in a response.
pub type Side = request | response

pub type Shape =
  | scalar(Scalar)
  | list(Length, Shape)
  | record(List<Field>)
  | named(Text)
  | nullable(Shape)

// Only that side sends a `server` or a `client` field. A `fixed` one can't be changed.
pub type Mark = server | client | fixed

pub data Field {
  name: Text,
  shape: Shape,
  is_optional: Bool = false,
  is_deprecated: Bool = false,
  mark: Mark? = none,
  doc: Text = "",
}

pub fn Field.is_allowed(self, side: Side) -> Bool {
  match side {
    :request => @mark != :server
    :response => @mark != :client
  }
}

pub fn Field.is_required(self, side: Side) -> Bool { @is_allowed(side) and not @is_optional }

// Whether an example may have it. One that's required stays even if it's deprecated, since the
// example has to be valid.
pub fn Field.is_shown(self, side: Side) -> Bool {
  @is_allowed(side) and not (@is_deprecated and @is_optional)
}

pub fn Field.is_changeable(self) -> Bool { @mark is none | some(:client) }

// `shape` is the alternative as it's sent, so it includes the tag that tells it from the others.
pub data Alternative { name: Text, shape: Shape, doc: Text = "" }

// A variant isn't a Shape, so that each has a name, and with it a page to show its alternatives on.
pub type Body = plain(Shape) | variant(List<Alternative>)

// `offset` is where the type's name stands in the description.
pub data Definition { body: Body, doc: Text = "", offset: Size = 0 }

// By name, in the order of the description.
pub type Types = Map<Text, Definition>
