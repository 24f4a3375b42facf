// The JSON values that examples are made of.
import json

pub type Atom = boolean(Bool) | integer(Int) | number(F64) | text(Text)
pub type Value = atom(Atom) | list(List<Value>) | object(List<Member>)
pub data Member { name: Text, value: Value }

// Returns the value as JSON on one line.
pub fn Value.json(self) -> Text {
  var out = json.Encoder.new()
  @encode(edit out)
  out.finish()
}

fn Value.encode(self, edit out: json.Encoder) {
  match self {
    :atom(:boolean(flag)) => out.add_bool(flag)
    :atom(:integer(number)) => out.add_int(number)
    :atom(:number(number)) => out.add_float(number)
    :atom(:text(text)) => out.add_text(text)
    :list(items) => {
      out.open_list()
      for item in items { item.encode(edit out) }
      out.close_list()
    }
    :object(members) => {
      out.open_object()
      for member in members {
        out.add_name(member.name)
        member.value.encode(edit out)
      }

      out.close_object()
    }
  }
}

test "every kind of value is written as JSON" {
  items: List<Value> = [
    :atom(:boolean(true)),
    :atom(:integer(-3)),
    :atom(:number(0.5)),
    :atom(:text("a\"b")),
  ]
  value = Value.object([
    Member { name: "items", value: :list(items) },
    Member { name: "rest", value: :object([]) },
  ])
  expect value.json() == `{"items":[true,-3,0.5,"a\"b"],"rest":{}}`
}
