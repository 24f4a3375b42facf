// What it means for a value to be valid. Only claims use this, and it shares no code with the
// builders of examples.
import ./scalar_validity { is_value_of }
import ./types { Field, Shape, Side, Types }
import ./values { Member, Value }

// Whether `side` may send `value` as a `shape`. `depth` only makes the recursion end: a value is
// valid if this holds at some depth.
pub spec fn is_valid(types: Types, side: Side, shape: Shape, value: Value, depth: Int) -> Bool {
  decreases (max(depth, 0), 0)

  if depth <= 0 { return false }
  match shape {
    :scalar(scalar) => value is :sample(own)
      and if own.sample() returns atom { is_value_of(scalar.kind, atom) }
    :list(length, item_shape) => value is :list(items)
      and length.low <= items.size <= (length.high else items.size)
      and every item in items { is_valid(types, side, item_shape, item, depth - 1) }
    :record(fields) =>
      value is :object(members) and members_are_valid(types, side, fields, members, depth - 1)
    :nullable(inner) => value is :null or is_valid(types, side, inner, value, depth - 1)
    :named(name) => types.get(name) is some(definition) and match definition.body {
      :plain(inner) => is_valid(types, side, inner, value, depth - 1)
      :variant(alternatives) => any alternative in alternatives {
        is_valid(types, side, alternative.shape, value, depth - 1)
      }
    }
  }
}

// The members are the fields, in order, with nothing extra. An optional field may be missing. One
// that only the other side sends has to be.
pub spec fn members_are_valid(
  types: Types,
  side: Side,
  fields: [Field],
  members: [Member],
  depth: Int,
) -> Bool {
  decreases (max(depth, 0), fields.size + 1)

  field = fields.last() else return members.is_empty()
  earlier = fields[..fields.size - 1]
  if is_withheld(field, side) {
    return members_are_valid(types, side, earlier, members, depth)
  }

  if field.is_optional and members_are_valid(types, side, earlier, members, depth) { return true }

  member = members.last() else return false
  member.name == field.name
    and is_valid(types, side, field.shape, member.value, depth)
    and members_are_valid(types, side, earlier, members[..members.size - 1], depth)
}

// Whether the type has a finite value that `side` may send.
pub spec fn is_finite(types: Types, side: Side, name: Text) -> Bool {
  any names: Int { can_end(types, side, :named(name), names) }
}

pub spec fn is_finite_on_both_sides(types: Types, name: Text) -> Bool {
  is_finite(types, :request, name) and is_finite(types, :response, name)
}

// Whether `shape` has a finite value, in which named types nest at most `names` deep. Unlike
// `is_valid`, this also covers values that are too large for any machine to hold.
pub spec fn can_end(types: Types, side: Side, shape: Shape, names: Int) -> Bool {
  decreases (max(names, 0), written_size(shape))

  match shape {
    :scalar(_) | :nullable(_) => true
    :list(length, item) => length.low == 0 or can_end(types, side, item, names)
    :record(fields) => every field in fields {
      can_be_left_out(field, side) or can_end(types, side, field.shape, names)
    }
    :named(name) => names > 0 and types.get(name) is some(definition) and match definition.body {
      :plain(inner) => can_end(types, side, inner, names - 1)
      :variant(alternatives) => any alternative in alternatives {
        can_end(types, side, alternative.shape, names - 1)
      }
    }
  }
}

pub spec fn can_be_left_out(field: Field, side: Side) -> Bool {
  field.is_optional or is_withheld(field, side)
}

pub spec fn is_withheld(field: Field, side: Side) -> Bool {
  (field.mark == :server and side == :request) or (field.mark == :client and side == :response)
}

pub spec fn is_kept_from_examples(field: Field, side: Side) -> Bool {
  is_withheld(field, side) or (field.is_deprecated and field.is_optional)
}

// This only shows that a recursion over a shape ends.
pub spec fn written_size(shape: Shape) -> Int {
  claim result >= 1
  claim if shape is :record(fields) {
    every field in fields { written_size(field.shape) < result }
  }

  match shape {
    :list(_, inner) | :nullable(inner) => 1 + written_size(inner)
    :record(fields) => 1 + fields.sum(field => written_size(field.shape))
    :scalar(_) | :named(_) => 1
  }
}

// The measure by which an example is smallest: how many JSON values it has, counting itself.
pub spec fn value_count(value: Value) -> Int {
  claim result >= 1

  match value {
    :null | :sample(_) => 1
    :list(items) => 1 + items.sum(item => value_count(item))
    :object(members) => 1 + members.sum(member => value_count(member.value))
  }
}

// How many code points it has in its texts and field names together. A scalar's own claim says that
// it counts those of the sample that's written.
pub spec fn code_point_count(value: Value) -> Int {
  claim result >= 0

  match value {
    :null => 0
    :sample(scalar) => scalar.code_points()
    :list(items) => items.sum(item => code_point_count(item))
    :object(members) =>
      members.sum(member => utf8_chars(member.name).size + code_point_count(member.value))
  }
}

// What a reader must never be handed, at any record inside a valid value: a request with a field
// that isn't the client's to set, a response with one that only the client sends, or a record that
// lacks a field that has to be there.
pub proof fn no_field_is_wrong_or_missing(
  types: Types,
  side: Side,
  fields: [Field],
  members: [Member],
  depth: Int,
) {
  require members_are_valid(types, side, fields, members, depth)
  claim every member in members {
    any field in fields {
      field.name == member.name
        and not (side == :request and field.mark == :server)
        and not (side == :response and field.mark == :client)
    }
  }

  claim every field in fields {
    if not can_be_left_out(field, side) {
      any member in members { member.name == field.name }
    }
  }

  if not fields.is_empty() {
    earlier = fields[..fields.size - 1]
    if members_are_valid(types, side, earlier, members, depth) {
      no_field_is_wrong_or_missing(types, side, earlier, members, depth)
    }

    if not members.is_empty()
        and members_are_valid(types, side, earlier, members[..members.size - 1], depth) {
      no_field_is_wrong_or_missing(types, side, earlier, members[..members.size - 1], depth)
    }
  }
}
