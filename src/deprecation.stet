// What it means for an example to leave deprecated fields out. Only claims use this.
import ./types { Field, Shape, Side, Types }
import ./validity { is_valid, is_kept_from_examples, members_are_valid }
import ./values { Member, Value }

// Whether the value is valid, and at no depth has a deprecated field that's optional. `is_valid`
// itself allows those, so that the smallest example is measured against all that a service accepts.
pub spec fn exemplifies(types: Types, side: Side, shape: Shape, value: Value, depth: Int) -> Bool {
  claim if result { is_valid(types, side, shape, value, depth) }
  decreases (max(depth, 0), 0)

  if depth <= 0 { return false }
  match shape {
    :scalar(_) => is_valid(types, side, shape, value, depth)
    :list(length, item_shape) => value is :list(items)
      and length.low <= items.size <= (length.high else items.size)
      and every item in items { exemplifies(types, side, item_shape, item, depth - 1) }
    :record(fields) =>
      value is :object(members) and members_exemplify(types, side, fields, members, depth - 1)
    :nullable(inner) => value is :null or exemplifies(types, side, inner, value, depth - 1)
    :named(name) => types.get(name) is some(definition) and match definition.body {
      :plain(inner) => exemplifies(types, side, inner, value, depth - 1)
      :variant(alternatives) => any alternative in alternatives {
        exemplifies(types, side, alternative.shape, value, depth - 1)
      }
    }
  }
}

pub spec fn members_exemplify(
  types: Types,
  side: Side,
  fields: [Field],
  members: [Member],
  depth: Int,
) -> Bool {
  claim if result { members_are_valid(types, side, fields, members, depth) }
  decreases (max(depth, 0), fields.size + 1)

  field = fields.last() else return members.is_empty()
  earlier = fields[..fields.size - 1]
  if is_kept_from_examples(field, side) {
    return members_exemplify(types, side, earlier, members, depth)
  }

  if field.is_optional and members_exemplify(types, side, earlier, members, depth) { return true }

  member = members.last() else return false
  member.name == field.name
    and exemplifies(types, side, field.shape, member.value, depth)
    and members_exemplify(types, side, earlier, members[..members.size - 1], depth)
}
