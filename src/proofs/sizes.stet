// An induction on how deep a valid value goes shows that it's no smaller than its shape's size.
part of sizes

proof fn value_is_no_smaller(sizes: Sizes, shape: Shape, value: Value, depth: Int) {
  require is_valid(sizes.types, sizes.side, shape, value, depth)
  claim least(sizes.by_name, sizes.side, shape) is some(size) and size <= value_count(value)
  decreases (max(depth, 0), 0)

  match shape {
    :scalar(_) | :nullable(_) => {}
    :list(length, item_shape) => if value is :list(items) and length.low > 0 {
      value_is_no_smaller(sizes, item_shape, items[0], depth - 1)
      if least(sizes.by_name, sizes.side, item_shape) is some(size) {
        prove every item in items { size <= value_count(item) } by {
          value_is_no_smaller(sizes, item_shape, item, depth - 1)
        }

        prove items.size * size <= items.sum(item => value_count(item))
        prove length.low * size <= items.size * size
      }
    }
    :record(fields) => if value is :object(members) {
      members_are_no_smaller(sizes, fields, members, depth - 1)
    }
    :named(name) => if sizes.types.get(name) is some(definition) {
      match definition.body {
        :plain(inner) => value_is_no_smaller(sizes, inner, value, depth - 1)
        :variant(alternatives) => {
          found = alternatives.find_where(
            alternative => is_valid(sizes.types, sizes.side, alternative.shape, value, depth - 1)
          )
          if found is some(at) {
            value_is_no_smaller(sizes, alternatives[at].shape, value, depth - 1)
          }
        }
      }
    }
  }
}

proof fn members_are_no_smaller(sizes: Sizes, fields: [Field], members: [Member], depth: Int) {
  require members_are_valid(sizes.types, sizes.side, fields, members, depth)
  claim least_record(sizes.by_name, sizes.side, fields) is some(size)
    and size <= 1 + members.sum(member => value_count(member.value))
  decreases (max(depth, 0), fields.size + 1)

  if fields.last() is some(field) {
    earlier = fields[..fields.size - 1]
    if not field.is_required(sizes.side)
        and members_are_valid(sizes.types, sizes.side, earlier, members, depth) {
      members_are_no_smaller(sizes, earlier, members, depth)
    } else if members.last() is some(member) {
      value_is_no_smaller(sizes, field.shape, member.value, depth)
      members_are_no_smaller(sizes, earlier, members[..members.size - 1], depth)
    }
  }
}
