// The JSON values that examples are made of.
import json
import ./json_text { items_text, json_text, members_text }
import ./scalars { IntRange, NumberRange, Scalar }
import ./validity { value_count }

pub type Atom = boolean(Bool) | integer(Int) | number(F64) | text(Text)

// It borrows its names and samples from the description, so the memory that it takes depends on how
// many values it has, and not on how long its texts are.
pub type Value = null | sample(read Scalar) | list(List<Value>) | object(List<Member>)
pub data Member { name: Str, value: Value }

// How many JSON values it has, counting itself.
pub fn Value.count(self) -> Int {
  claim result == value_count(self)

  match self {
    :null | :sample(_) => 1
    :list(items) => 1 + items.sum(item => item.count())
    :object(members) => 1 + members.sum(member => member.value.count())
  }
}

// Returns the value as JSON on one line.
pub fn Value.json(self) -> Text {
  claim result == json_text(self)

  var out = json.Encoder.new()
  @encode(edit out)
  out.finish()
}

fn Value.encode(self, edit out: json.Encoder) {
  claim out.text == (old out).text_with_comma_if_needed() + json_text(self) and out.comma_is_due

  match self {
    :null => out.add_null()
    :sample(scalar) => match scalar.sample() {
      :boolean(flag) => out.add_bool(flag)
      :integer(number) => out.add_int(number)
      :number(number) => out.add_value(number, (float, edit text) => text.add_f64(float))
      :text(text) => out.add_text(text)
    }
    :list(items) => {
      out.open_list()
      spec start = out.text
      for at, item in items {
        invariant out.text == start + items_text(items, at) and out.comma_is_due == (at > 0)

        item.encode(edit out)
      }

      out.close_list()
    }
    :object(members) => {
      out.open_object()
      spec start = out.text
      for at, member in members {
        invariant out.text == start + members_text(members, at) and out.comma_is_due == (at > 0)

        out.add_name(member.name)
        member.value.encode(edit out)
      }

      out.close_object()
    }
  }
}

test "every kind of value is written as JSON" {
  scalars = [
    Scalar(:boolean, ""),
    Scalar(:integer(IntRange { high: -3 }), ""),
    Scalar(:number(NumberRange { high: 0.5 }), ""),
    Scalar(:exactly("a\"b"), ""),
  ]
  var items = List<Value>()
  for scalar in scalars { items.push(:sample(scalar)) }

  value = Value.object([
    Member { name: "items", value: :list(items) },
    Member { name: "rest", value: :object([]) },
    Member { name: "last", value: :null },
  ])
  expect value.json() == `{"items":[true,-3,0.5,"a\"b"],"rest":{},"last":null}`
}
