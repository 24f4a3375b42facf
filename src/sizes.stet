// Finds the size of each type's smallest value, and so which types have no finite value at all.
part proofs/sizes, proofs/ending, proofs/improving

import ./types { Alternative, Body, Field, Shape, Side, Types }
import ./validity { can_end, is_valid, is_finite, members_are_valid, value_count, written_size }
import ./values { Member, Value }
import ./writable { max_values }

// Sizes can double with each type. This stands for every size that's over the limit.
pub const too_large = max_values + 1

// A number of JSON values.
pub type Count = Int where 1 <= it <= too_large

// The types as one side sends them. `by_name` lacks exactly the types that have no finite value.
pub type Sizes {
  pub readonly types: Types,
  pub readonly side: Side,
  pub readonly by_name: Map<Text, Count>,
}
  claim every name, definition in @types {
    @by_name.get(name) == body_size(@by_name, @side, definition.body)
  }

  // The claim above would also allow a size for `type A = A`.
  claim all_can_end(@by_name, @types, @side)

// Starts with no value known, and improves each type from the others until none changes.
pub fn Sizes.new(take types: Types, side: Side) -> Sizes {
  claim identical(result.types, old types) and result.side == side
  claim never panics except ["deep recursion"]
  claim terminates

  var by_name = Map<Text, Count>()
  loop {
    decreases room_to_improve(by_name, types)

    if not improve(edit by_name, types, side) { return Sizes { types, side, by_name } }
  }
}

// Returns whether any size changed.
fn improve(edit known: Map<Text, Count>, types: Types, side: Side) -> Bool {
  proved require all_can_end(known, types, side) and can_only_shrink(known, types, side)
  claim all_can_end(known, types, side) and can_only_shrink(known, types, side)
  claim if result {
    room_to_improve(known, types) < room_to_improve(old known, types)
  }

  claim result or every name, definition in types {
    known.get(name) == body_size(known, side, definition.body)
  }

  var has_changed = false
  for name, definition in types {
    invariant all_can_end(known, types, side) and can_only_shrink(known, types, side)
    invariant room_to_improve(known, types) + Int(has_changed) <= room_to_improve(old known, types)

    size = body_size(known, side, definition.body)
    if size != known.get(name) {
      spec before = known
      known[name] = size else panic("a type that has a value never loses it")
      proof all_still_end(before, known, types, side, name)
      proof one_size_shrinks(before, known, types, side, name)
      has_changed = true
    }
  }

  has_changed
}

// Returns the size of the shape's smallest value, or none if it has no finite value.
pub fn Sizes.of(self, shape: Shape) -> Count? {
  claim result == least(@by_name, @side, shape)

  shape_size(@by_name, @side, shape)
}

// No valid value is smaller than the size that was found, and a shape with no size has no value.
pub proof fn nothing_is_smaller(sizes: Sizes, shape: Shape, value: Value, depth: Int) {
  require is_valid(sizes.types, sizes.side, shape, value, depth)
  claim sizes.of(shape) is some(size) and size <= value_count(value)

  value_is_no_smaller(sizes, shape, value, depth)
}

pub proof fn has_size_if_finite(sizes: Sizes, name: Text) {
  claim sizes.by_name.has(name) == is_finite(sizes.types, sizes.side, name)

  prove every names: Int {
    if can_end(sizes.types, sizes.side, :named(name), names) { sizes.by_name.has(name) }
  } by {
    ending_shape_has_size(sizes, :named(name), names)
  }
}

// Returns the first of the alternatives that have the smallest value.
pub fn Sizes.shortest_way_out(self, alternatives: [Alternative]) -> read Alternative? {
  from alternatives
  claim if result is some(chosen) {
    (any alternative in alternatives { identical(alternative, chosen) })
      and @of(chosen.shape) == variant_size(@by_name, @side, alternatives)
  }

  size = try variant_size(@by_name, @side, alternatives)
  alternatives.first_where(alternative => @of(alternative.shape) == size)
}

fn body_size(known: Map<Text, Count>, side: Side, body: Body) -> Count? {
  match body {
    :plain(shape) => shape_size(known, side, shape)
    :variant(alternatives) => variant_size(known, side, alternatives)
  }
}

fn variant_size(known: Map<Text, Count>, side: Side, alternatives: [Alternative]) -> Count? {
  claim every alternative in alternatives {
    if least(known, side, alternative.shape) is some(size) { result is some(best) and best <= size }
  }

  alternatives.filter_map(alternative => shape_size(known, side, alternative.shape)).min()
}

fn shape_size(known: Map<Text, Count>, side: Side, shape: Shape) -> Count? {
  claim result == least(known, side, shape)

  match shape {
    :scalar(_) | :nullable(_) => 1
    :list(length, _) if length.low == 0 => 1
    :list(length, item) => counted(1 + i128(length.low) * i128(try shape_size(known, side, item)))
    :record(fields) => record_size(known, side, fields)
    :named(name) => known.get(name)
  }
}

fn record_size(known: Map<Text, Count>, side: Side, fields: [Field]) -> Count? {
  claim result == least_record(known, side, fields)

  var total: Count? = 1
  for field in fields {
    if field.is_required(side) { total = sum(total, shape_size(known, side, field.shape)) }
  }

  total
}

fn sum(a: Count?, b: Count?) -> Count? { counted(i128(try a) + i128(try b)) }

fn counted(size: i128) -> Count {
  require size >= 1

  Int(min(size, too_large))
}

spec fn all_can_end(known: Map<Text, Count>, types: Types, side: Side) -> Bool {
  every name, _ in known { can_end(types, side, :named(name), known.size) }
}

// The size of a shape's smallest value, given the sizes of the types that it names.
pub spec fn least(known: Map<Text, Count>, side: Side, shape: Shape) -> Count? {
  match shape {
    :scalar(_) | :nullable(_) => 1
    :list(length, _) if length.low == 0 => 1
    :list(length, item) => min(1 + length.low * (try least(known, side, item)), too_large)
    :record(fields) => least_record(known, side, fields)
    :named(name) => known.get(name)
  }
}

pub spec fn least_record(known: Map<Text, Count>, side: Side, fields: [Field]) -> Count? {
  claim (result is not none) == every field in fields {
    not field.is_required(side) or least(known, side, field.shape) is not none
  }

  claim every field in fields {
    if field.is_required(side) { rank(least(known, side, field.shape)) <= rank(result) }
  }

  field = fields.last() else return 1
  earlier = try least_record(known, side, fields[..fields.size - 1])
  if not field.is_required(side) { return earlier }
  min(earlier + (try least(known, side, field.shape)), too_large)
}
