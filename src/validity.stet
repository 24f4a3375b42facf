// What it means for a value to be valid. Only claims use this, and it shares no code with the
// builders of examples.
import ./scalar_validity { is_value_of }
import ./types { Field, Shape, Side, Types }
import ./values { Member, Value }

// Whether `side` may send `value` as a `shape`. `depth` only makes the recursion end: a value is
// valid if it fits at some depth.
pub spec fn fits(types: Types, side: Side, shape: Shape, value: Value, depth: Int) -> Bool {
  decreases (max(depth, 0), 0)

  if depth <= 0 { return false }
  match shape {
    :scalar(scalar) => value is :atom(atom) and is_value_of(scalar.kind, atom)
    :list(length, item_shape) => value is :list(items)
      and length.low <= items.size <= (length.high else items.size)
      and every item in items { fits(types, side, item_shape, item, depth - 1) }
    :record(fields) =>
      value is :object(members) and members_fit(types, side, fields, members, depth - 1)
    :named(name) => types.get(name) is some(definition) and match definition.body {
      :plain(inner) => fits(types, side, inner, value, depth - 1)
      :variant(alternatives) => any alternative in alternatives {
        fits(types, side, alternative.shape, value, depth - 1)
      }
    }
  }
}

// The members are the fields, in order, with nothing extra. An optional field may be missing. One
// that the server sets has to be missing from a request.
pub spec fn members_fit(
  types: Types,
  side: Side,
  fields: [Field],
  members: [Member],
  depth: Int,
) -> Bool {
  decreases (max(depth, 0), fields.size + 1)

  field = fields.last() else return members.is_empty()
  earlier = fields[..fields.size - 1]
  if field.is_server_set and side == :request {
    return members_fit(types, side, earlier, members, depth)
  }

  if field.is_optional and members_fit(types, side, earlier, members, depth) { return true }

  member = members.last() else return false
  member.name == field.name
    and fits(types, side, field.shape, member.value, depth)
    and members_fit(types, side, earlier, members[..members.size - 1], depth)
}

// The measure by which an example is smallest: how many JSON values it has, counting itself.
pub spec fn value_count(value: Value) -> Int {
  claim result >= 1

  match value {
    :atom(_) => 1
    :list(items) => 1 + items.sum(item => value_count(item))
    :object(members) => 1 + members.sum(member => value_count(member.value))
  }
}

// What a reader must never be handed, at any record inside a valid value: a request with a field
// that isn't the client's to set, or a record that lacks a field that has to be there.
pub proof fn no_field_is_wrong_or_missing(
  types: Types,
  side: Side,
  fields: [Field],
  members: [Member],
  depth: Int,
) {
  require members_fit(types, side, fields, members, depth)
  claim every member in members {
    any field in fields {
      field.name == member.name and not (side == :request and field.is_server_set)
    }
  }

  claim every field in fields {
    if not field.is_optional and not (side == :request and field.is_server_set) {
      any member in members { member.name == field.name }
    }
  }

  if not fields.is_empty() {
    earlier = fields[..fields.size - 1]
    if members_fit(types, side, earlier, members, depth) {
      no_field_is_wrong_or_missing(types, side, earlier, members, depth)
    }

    if not members.is_empty()
        and members_fit(types, side, earlier, members[..members.size - 1], depth) {
      no_field_is_wrong_or_missing(types, side, earlier, members[..members.size - 1], depth)
    }
  }
}
