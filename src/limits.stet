// Which shapes are small enough to get their examples. Only claims use this. Its numbers are those
// of README.md and NOTES.md, and not the builders' constants, so that changing one breaks a proof.
import ./sizes { Count, Sizes, least }
import ./types { Alternative, Field, Shape }
import ./validity { can_be_left_out, code_point_count, is_kept_from_examples, value_count }
import ./values { Value }

// The most levels that an example may have, where each name on the way counts as one.
pub const depth_limit = 4096

pub spec fn is_small_enough(value: Value) -> Bool {
  value_count(value) <= 100_000 and code_point_count(value) <= 1_000_000
}

// Whether all of the shape's examples are sure to be built, so that only their measured size can
// refuse them. A fuller one fills in five levels of JSON, and has smallest values below those.
pub spec fn is_within_limits(sizes: Sizes, shape: Shape) -> Bool {
  parts_are_writable(sizes, shape, 5, depth_limit)
}

// Whether the shape is writable, and so is each part that it may have in `levels` levels of JSON,
// and no record or lean value there could have too many values.
pub spec fn parts_are_writable(sizes: Sizes, shape: Shape, levels: Int, depth: Int) -> Bool {
  decreases max(depth, 0)

  if depth <= 0 or not is_writable(sizes, shape, depth) { return false }
  if most_if_lean(sizes, shape, levels, depth) > 100_000 { return false }
  levels <= 0 or match shape {
    :scalar(_) => true
    :nullable(inner) => parts_are_writable(sizes, inner, levels, depth - 1)
    :list(_, item) => parts_are_writable(sizes, item, levels - 1, depth - 1)
    :record(fields) => most_in_record(sizes, fields, levels - 1, depth - 1) <= 100_000
      and every field in fields {
        is_kept_from_examples(field, sizes.side)
          or parts_are_writable(sizes, field.shape, levels - 1, depth - 1)
      }
    :named(name) => sizes.types.get(name) is some(definition) and match definition.body {
      :plain(inner) => parts_are_writable(sizes, inner, levels, depth - 1)
      :variant(alternatives) => every alternative in alternatives {
        parts_are_writable(sizes, alternative.shape, levels, depth - 1)
      }
    }
  }
}

// A bound on the JSON values of an example that's filled in for `levels` levels. It supposes every
// field that may be shown, the largest alternative, and two more items than each list needs.
pub spec fn most_values(sizes: Sizes, shape: Shape, levels: Int, depth: Int) -> Int {
  claim result >= 1
  decreases (max(depth, 0), 0)

  lean = most_if_lean(sizes, shape, levels, depth)
  if levels <= 0 or depth <= 0 { return lean }
  match shape {
    :scalar(_) => 1
    :nullable(inner) => most_values(sizes, inner, levels, depth - 1)
    :list(_, item) => lean + 2 * most_values(sizes, item, levels - 1, depth - 1)
    :record(fields) => most_in_record(sizes, fields, levels - 1, depth - 1)
    :named(name) => {
      definition = sizes.types.get(name) else return lean
      max(lean, match definition.body {
        :plain(inner) => most_values(sizes, inner, levels, depth - 1)
        :variant(alternatives) => most_in_variant(sizes, alternatives, levels, depth - 1)
      })
    }
  }
}

pub spec fn most_in_record(sizes: Sizes, fields: [Field], levels: Int, depth: Int) -> Int {
  claim result >= 1
  decreases (max(depth, 0), 1)

  1 + fields.sum(field => if is_kept_from_examples(field, sizes.side) {
    0
  } else {
    most_values(sizes, field.shape, levels, depth)
  })
}

pub spec fn most_in_variant(
  sizes: Sizes,
  alternatives: [Alternative],
  levels: Int,
  depth: Int,
) -> Int {
  claim every alternative in alternatives {
    most_values(sizes, alternative.shape, levels, depth) <= result
  }

  decreases (max(depth, 0), alternatives.size + 1)

  last = alternatives.last() else return 1
  max(
    most_values(sizes, last.shape, levels, depth),
    most_in_variant(sizes, alternatives[..alternatives.size - 1], levels, depth),
  )
}

// A bound on the JSON values of a smallest value whose nulls are replaced for `levels` levels. If
// it has no null, that's just its size.
pub spec fn most_if_lean(sizes: Sizes, shape: Shape, levels: Int, depth: Int) -> Int {
  claim result >= 1
  decreases (max(depth, 0), 0)

  fewest = least(sizes.by_name, sizes.side, shape) else 1
  if levels <= 0 or depth <= 0 { return fewest }
  match shape {
    :scalar(_) => 1
    :nullable(inner) => most_if_lean(sizes, inner, levels, depth - 1)
    :list(length, item) => 1 + length.low * most_if_lean(sizes, item, levels - 1, depth - 1)
    :record(fields) => max(fewest, most_in_lean_record(sizes, fields, levels - 1, depth - 1))
    :named(name) => {
      definition = sizes.types.get(name) else return fewest
      match definition.body {
        :plain(inner) => max(fewest, most_if_lean(sizes, inner, levels, depth - 1))
        :variant(alternatives) => {
          at = first_of_size(sizes, alternatives, sizes.by_name.get(name)) else return fewest
          max(fewest, most_if_lean(sizes, alternatives[at].shape, levels, depth - 1))
        }
      }
    }
  }
}

pub spec fn most_in_lean_record(sizes: Sizes, fields: [Field], levels: Int, depth: Int) -> Int {
  claim result >= 1
  decreases (max(depth, 0), 1)

  1 + fields.sum(field => if can_be_left_out(field, sizes.side) {
    0
  } else {
    most_if_lean(sizes, field.shape, levels, depth)
  })
}

// The shape is finite, and its smallest value has at most 100,000 JSON values and `depth` levels.
pub spec fn is_writable(sizes: Sizes, shape: Shape, depth: Int) -> Bool {
  least(sizes.by_name, sizes.side, shape) is some(size)
    and size <= 100_000
    and nests_within(sizes, shape, depth)
}

// Whether the smallest value has at most `depth` levels, where each name on the way counts as one.
pub spec fn nests_within(sizes: Sizes, shape: Shape, depth: Int) -> Bool {
  decreases max(depth, 0)

  depth > 0 and match shape {
    :scalar(_) | :nullable(_) => true
    :list(length, item) => length.low == 0 or nests_within(sizes, item, depth - 1)
    :record(fields) => every field in fields {
      can_be_left_out(field, sizes.side) or nests_within(sizes, field.shape, depth - 1)
    }
    :named(name) => sizes.types.get(name) is some(definition) and match definition.body {
      :plain(inner) => nests_within(sizes, inner, depth - 1)
      :variant(alternatives) => first_of_size(sizes, alternatives, sizes.by_name.get(name))
          is some(at)
        and nests_within(sizes, alternatives[at].shape, depth - 1)
    }
  }
}

pub spec fn first_of_size(sizes: Sizes, alternatives: [Alternative], size: Count?) -> Int? {
  alternatives.find_where(
    alternative => least(sizes.by_name, sizes.side, alternative.shape) == size
  )
}

// The limits aren't so tight that they rule out recursion: `type A = { next?: A }` is within them.
pub proof fn a_chain_is_within_limits(sizes: Sizes, name: Text) {
  require sizes.types.get(name) is some(definition)
    and definition.body is :plain(:record([next]))
    and next.is_optional
    and next.shape is :named(inner)
    and inner == name
  claim is_within_limits(sizes, :named(name))

  prove every levels in 0..=5 {
    parts_are_writable(sizes, :named(name), levels, 4086 + 2 * levels)
      and most_values(sizes, :named(name), levels, 4086 + 2 * levels) <= levels + 1
  }
}
