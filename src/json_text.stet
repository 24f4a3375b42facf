// What it means for a text to be a value's JSON. Only claims use this.
import json
import ./values { Member, Value }

// Whether a reader of JSON finds the same in `text` as in the value's plain text, however it's
// spaced. That the plain text is JSON at all is only tested, and no code has a part in that.
pub spec fn is_json_for(text: [u8], value: Value) -> Bool {
  json.value_of(json_text(value)) is none or json.value_of(text) == json.value_of(json_text(value))
}

// The value as RFC 8259 writes it, with no white space.
pub spec fn json_text(value: Value) -> [u8] {
  match value {
    :null => "null".bytes
    :sample(scalar) => match scalar.sample() {
      :boolean(flag) => if flag { "true".bytes } else { "false".bytes }
      :integer(number) => signed_decimal(number)
      :number(number) => "{number}".bytes
      :text(text) => json.quoted(text)
    }
    :list(items) => "[" + items_text(items, items.size) + "]"
    :object(members) => "\{" + members_text(members, members.size) + "}"
  }
}

// The first `count` items, with commas between them.
pub spec fn items_text(items: [Value], count: Int) -> [u8] {
  if not 0 < count <= items.size { return [] }
  items_text(items, count - 1) + (if count > 1 { "," } else { "" }) + json_text(items[count - 1])
}

pub spec fn members_text(members: [Member], count: Int) -> [u8] {
  if not 0 < count <= members.size { return [] }
  member = members[count - 1]
  members_text(members, count - 1)
    + (if count > 1 { "," } else { "" })
    + json.quoted(member.name)
    + ":"
    + json_text(member.value)
}
