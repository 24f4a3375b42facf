// Adds to a shape's lean value, however deep the places for that are. Each named type is only
// searched once, and what's added is itself lean.
import ./deprecation { exemplifies, members_exemplify }
import ./lean { lean }
import ./nesting { Nesting, filled_levels }
import ./scalars { Length }
import ./sizes { Count, Sizes }
import ./smallest { check_writable }
import ./types { Alternative, Field, Shape }
import ./values { Member, Value }
import ./writable { Unwritable, max_values, size_checked }

// `added` counts the JSON values in what it has added. A method that finds nothing returns none.
type Search { visited: Set<Text> = Set(), added: Int = 0, nesting: Nesting }

// Returns none if there's nothing to add, or if that would be too large or too deep to write.
pub fn extended(sizes: Sizes, take nesting: Nesting, shape: Shape, depth: Int) -> Value? {
  claim if result is some(value) { exemplifies(sizes.types, sizes.side, shape, value, depth) }
  claim terminates

  var search = Search { nesting }
  size_checked(try search.extend(sizes, shape, filled_levels, depth)) catch _ { none }
}

fn Search.addition(edit self, sizes: Sizes, shape: Shape, levels: Int, depth: Int) -> Value {
  claim if succeeds { exemplifies(sizes.types, sizes.side, shape, result, depth) }

  value = lean(edit @nesting, sizes, shape, levels, depth)
  @count(value.count())
  value
}

// Builds a part that the smallest value has too, and that's needed `copies` times.
fn Search.kept(
  edit self,
  sizes: Sizes,
  shape: Shape,
  levels: Int,
  depth: Int,
  copies: Size = 1,
) -> Value {
  claim if succeeds { exemplifies(sizes.types, sizes.side, shape, result, depth) }

  value = lean(edit @nesting, sizes, shape, levels, depth)
  @count(copies * (value.count() - (sizes.of(shape) else panic("it has a value"))))
  value
}

// Additions that are each within the limit could fill memory together.
fn Search.count(edit self, values: Int) {
  @added += values
  if @added > max_values { fail Unwritable.too_many_values }
}

fn Search.extend(edit self, sizes: Sizes, shape: Shape, levels: Int, depth: Int) -> Value? {
  claim if succeeds and result is some(value) {
    exemplifies(sizes.types, sizes.side, shape, value, depth)
  }

  claim terminates
  decreases (max(depth, 0), 0)

  check_writable(sizes, shape, depth)
  match shape {
    :scalar(_) => none
    :nullable(inner) if sizes.of(inner) != 1 => @addition(sizes, inner, levels, depth - 1)
    :nullable(inner) => @extend(sizes, inner, levels, depth - 1)
    :list(length, item) => :list(try @extend_items(sizes, length, item, levels - 1, depth - 1))
    :record(fields) => {
      levels_left = if @nesting.is_in_reach() { levels - 1 } else { 0 }
      :object(try @extend_members(sizes, fields, levels_left, depth - 1))
    }
    :named(name) => {
      if not @visited.add(name) { return none }
      definition = sizes.types.get(name) else panic("the parser checks each name")
      if levels > 0 { @nesting.enter(name, definition.body) }
      value = match definition.body {
        :plain(inner) => @extend(sizes, inner, levels, depth - 1)
        :variant(alternatives) =>
          @extend_variant(sizes, alternatives, sizes.of(shape), levels, depth - 1)
      }

      if levels > 0 { @nesting.leave(name) }
      value
    }
  }
}

fn Search.extend_items(
  edit self,
  sizes: Sizes,
  length: Length,
  shape: Shape,
  levels: Int,
  depth: Int,
) -> List<Value>? {
  claim if succeeds and result is some(items) {
    length.has(items.size)
      and every item in items { exemplifies(sizes.types, sizes.side, shape, item, depth) }
  }

  decreases (max(depth, 0), 1)

  if length.high == 0 { return none }
  first = if length.low == 0 {
    @addition(sizes, shape, levels, depth)
  } else {
    try @extend(sizes, shape, levels, depth)
  }

  var items: List<Value> = [first]
  if length.low > 1 {
    items.grow_to(length.low, @kept(sizes, shape, levels, depth, copies: length.low - 1))
  }

  items
}

fn Search.extend_members(
  edit self,
  sizes: Sizes,
  fields: [Field],
  levels: Int,
  depth: Int,
) -> List<Member>? {
  claim if succeeds and result is some(members) {
    members_exemplify(sizes.types, sizes.side, fields, members, depth)
  }

  decreases (max(depth, 0), 1)

  // The other fields aren't built until it's known that they're needed.
  var found = List<Value?>()
  for at, field in fields {
    invariant found.size == at and are_examples_from(0, sizes, fields, found, depth)

    found.push(
      if not field.is_shown(sizes.side) {
        none
      } else if field.is_optional {
        @addition(sizes, field.shape, levels, depth)
      } else {
        @extend(sizes, field.shape, levels, depth)
      }
    )
  }

  if found.all(value => value is none) { return none }
  var members = List<Member>()
  for at, field in fields {
    invariant members_exemplify(sizes.types, sizes.side, fields[..at], members, depth)

    if field.is_shown(sizes.side) {
      value = found[at].take() else @kept(sizes, field.shape, levels, depth)
      members.push(Member { name: field.name, value })
    }
  }

  members
}

// From `start` on, each value that was found is an example for the field at its position.
spec fn are_examples_from(
  start: Size,
  sizes: Sizes,
  fields: [Field],
  found: [Value?],
  depth: Int,
) -> Bool {
  found.size <= fields.size and every at in start..found.size {
    if found[at] is some(value) {
      exemplifies(sizes.types, sizes.side, fields[at].shape, value, depth)
    }
  }
}

// Takes the first alternative that's larger than the shortest way out, or can be made so.
fn Search.extend_variant(
  edit self,
  sizes: Sizes,
  alternatives: [Alternative],
  least_size: Count?,
  levels: Int,
  depth: Int,
) -> Value? {
  claim if succeeds and result is some(value) {
    any alternative in alternatives {
      exemplifies(sizes.types, sizes.side, alternative.shape, value, depth)
    }
  }

  decreases (max(depth, 0), 1)

  for alternative in alternatives {
    if sizes.of(alternative.shape) != least_size {
      return @addition(sizes, alternative.shape, levels, depth)
    }

    if @extend(sizes, alternative.shape, levels, depth) is some(value) { return value }
  }

  none
}
