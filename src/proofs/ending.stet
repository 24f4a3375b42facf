// A shape has a size exactly if it has a finite value. Each type gets its size from those that had
// one before it, so following their names has to end.
part of sizes

proof fn all_still_end(
  before: Map<Text, Count>,
  after: Map<Text, Count>,
  types: Types,
  side: Side,
  name: Text,
) {
  require all_can_end(before, types, side)
  require types.get(name) is some(definition)
    and body_size(before, side, definition.body) is not none
  require after.size == before.size + Int(not before.has(name))
  require every other, _ in after { other == name or before.has(other) }
  claim all_can_end(after, types, side)

  if types.get(name) is some(definition) {
    match definition.body {
      :plain(inner) => sized_shape_ends(before, types, side, inner)
      :variant(alternatives) => prove every alternative in alternatives {
        if least(before, side, alternative.shape) is not none {
          can_end(types, side, alternative.shape, before.size)
        }
      } by {
        sized_shape_ends(before, types, side, alternative.shape)
      }
    }
  }

  prove every other, _ in before { can_end(types, side, :named(other), before.size + 1) } by {
    ends_with_one_more(types, side, :named(other), before.size)
  }
}

proof fn sized_shape_ends(known: Map<Text, Count>, types: Types, side: Side, shape: Shape) {
  require all_can_end(known, types, side)
  claim if least(known, side, shape) is not none { can_end(types, side, shape, known.size) }

  match shape {
    :scalar(_) | :nullable(_) | :named(_) => {}
    :list(_, item) => sized_shape_ends(known, types, side, item)
    :record(fields) => prove every field in fields {
      if least(known, side, field.shape) is not none {
        can_end(types, side, field.shape, known.size)
      }
    } by {
      sized_shape_ends(known, types, side, field.shape)
    }
  }
}

proof fn ends_with_one_more(types: Types, side: Side, shape: Shape, names: Int) {
  require can_end(types, side, shape, names)
  claim can_end(types, side, shape, names + 1)
  decreases (max(names, 0), written_size(shape))

  match shape {
    :scalar(_) | :nullable(_) => {}
    :list(length, item) => if length.low > 0 { ends_with_one_more(types, side, item, names) }
    :record(fields) => prove every field in fields {
      if can_end(types, side, field.shape, names) { can_end(types, side, field.shape, names + 1) }
    } by {
      ends_with_one_more(types, side, field.shape, names)
    }
    :named(name) => if types.get(name) is some(definition) {
      match definition.body {
        :plain(inner) => ends_with_one_more(types, side, inner, names - 1)
        :variant(alternatives) => prove every alternative in alternatives {
          if can_end(types, side, alternative.shape, names - 1) {
            can_end(types, side, alternative.shape, names)
          }
        } by {
          ends_with_one_more(types, side, alternative.shape, names - 1)
        }
      }
    }
  }
}

proof fn ending_shape_has_size(sizes: Sizes, shape: Shape, names: Int) {
  claim if can_end(sizes.types, sizes.side, shape, names) {
    least(sizes.by_name, sizes.side, shape) is not none
  }

  decreases (max(names, 0), written_size(shape))

  match shape {
    :scalar(_) | :nullable(_) => {}
    :list(_, item) => ending_shape_has_size(sizes, item, names)
    :record(fields) => prove every field in fields {
      if can_end(sizes.types, sizes.side, field.shape, names) {
        least(sizes.by_name, sizes.side, field.shape) is not none
      }
    } by {
      ending_shape_has_size(sizes, field.shape, names)
    }
    :named(name) => if names > 0 and sizes.types.get(name) is some(definition) {
      match definition.body {
        :plain(inner) => ending_shape_has_size(sizes, inner, names - 1)
        :variant(alternatives) => prove every alternative in alternatives {
          if can_end(sizes.types, sizes.side, alternative.shape, names - 1) {
            least(sizes.by_name, sizes.side, alternative.shape) is not none
          }
        } by {
          ending_shape_has_size(sizes, alternative.shape, names - 1)
        }
      }
    }
  }
}
