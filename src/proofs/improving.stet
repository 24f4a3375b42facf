// The search for sizes comes to an end, because a size that changes only gets smaller.
part of sizes

// A type with no size yet counts as larger than any that has one.
spec fn rank(size: Count?) -> Int { size else too_large + 1 }

spec fn can_only_shrink(known: Map<Text, Count>, types: Types, side: Side) -> Bool {
  every name, definition in types {
    rank(body_size(known, side, definition.body)) <= rank(known.get(name))
  }
}

spec fn room_to_improve(known: Map<Text, Count>, types: Types) -> Int {
  claim result >= 0

  types.keys().sum(name => rank(known.get(name)))
}

spec fn is_no_larger(after: Map<Text, Count>, before: Map<Text, Count>) -> Bool {
  every name: Text { rank(after.get(name)) <= rank(before.get(name)) }
}

proof fn one_size_shrinks(
  before: Map<Text, Count>,
  after: Map<Text, Count>,
  types: Types,
  side: Side,
  name: Text,
) {
  require can_only_shrink(before, types, side)
  require types.get(name) is some(definition)
    and after.get(name) == body_size(before, side, definition.body)
  require after.get(name) != before.get(name)
  require every other: Text { other == name or after.get(other) == before.get(other) }
  claim can_only_shrink(after, types, side)
  claim room_to_improve(after, types) < room_to_improve(before, types)

  prove every _, definition in types {
    rank(body_size(after, side, definition.body)) <= rank(body_size(before, side, definition.body))
  } by {
    body_is_no_larger(before, after, side, definition.body)
  }
}

proof fn body_is_no_larger(
  before: Map<Text, Count>,
  after: Map<Text, Count>,
  side: Side,
  body: Body,
) {
  require is_no_larger(after, before)
  claim rank(body_size(after, side, body)) <= rank(body_size(before, side, body))

  match body {
    :plain(shape) => shape_is_no_larger(before, after, side, shape)
    :variant(alternatives) => prove every alternative in alternatives {
      rank(least(after, side, alternative.shape)) <= rank(least(before, side, alternative.shape))
    } by {
      shape_is_no_larger(before, after, side, alternative.shape)
    }
  }
}

proof fn shape_is_no_larger(
  before: Map<Text, Count>,
  after: Map<Text, Count>,
  side: Side,
  shape: Shape,
) {
  require is_no_larger(after, before)
  claim rank(least(after, side, shape)) <= rank(least(before, side, shape))

  match shape {
    :scalar(_) | :nullable(_) | :named(_) => {}
    :list(_, item) => shape_is_no_larger(before, after, side, item)
    :record(fields) => {
      prove every field in fields {
        rank(least(after, side, field.shape)) <= rank(least(before, side, field.shape))
      } by {
        shape_is_no_larger(before, after, side, field.shape)
      }

      record_is_no_larger(before, after, side, fields)
    }
  }
}

proof fn record_is_no_larger(
  before: Map<Text, Count>,
  after: Map<Text, Count>,
  side: Side,
  fields: [Field],
) {
  require every field in fields {
    rank(least(after, side, field.shape)) <= rank(least(before, side, field.shape))
  }

  claim rank(least_record(after, side, fields)) <= rank(least_record(before, side, fields))

  if not fields.is_empty() {
    record_is_no_larger(before, after, side, fields[..fields.size - 1])
  }
}
