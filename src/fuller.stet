// Builds a shape's fuller value, which has its optional fields, some items in its lists, and values
// in place of null, as far as nesting.stet lets it reach. A named type is filled in once, or a
// variant once for each alternative. Anywhere else it gets its lean value.
import ./deprecation { exemplifies, members_exemplify }
import ./extended { extended }
import ./lean { check_copies, lean }
import ./limits { most_if_lean, most_in_record, most_values, parts_are_writable }
import ./nesting { Nesting, filled_levels }
import ./scalars { Length }
import ./sizes { Sizes }
import ./smallest { check_writable, smallest }
import ./types { Body, Field, Shape, Side }
import ./validity { value_count }
import ./values { Member, Value }
import ./writable { Unwritable, max_values }

// `visits` counts the times that each type has been filled in.
type Progress { visits: Map<Text, Size> = Map(), nesting: Nesting }

// A part has gained if it has an optional field, or an item in a list that needn't have one.
type Filled<T> { part: T, has_gained: Bool = false }

// Fills the shape in. If that's no larger than its smallest value, it looks further down for
// something to add.
pub fn fuller(sizes: Sizes, nesting: Nesting, shape: Shape, depth: Int) -> Value {
  from sizes, shape
  claim if succeeds { exemplifies(sizes.types, sizes.side, shape, result, depth) }
  claim if parts_are_writable(sizes, shape, filled_levels, depth) { succeeds }
  claim terminates

  value = filled(sizes, nesting, shape, depth)
  if sizes.of(shape) != value.count() { return value }
  extended(sizes, nesting, shape, depth) else value
}

// `nesting` has any type that the shape is a part of, which takes its shortest way out in there.
// `depth` is how many more levels the recursion may go down.
pub fn filled(sizes: Sizes, take nesting: Nesting, shape: Shape, depth: Int) -> Value {
  claim if succeeds { exemplifies(sizes.types, sizes.side, shape, result, depth) }
  claim if parts_are_writable(sizes, shape, filled_levels, depth) { succeeds }
  claim terminates

  var progress = Progress { nesting }
  progress.fill(sizes, shape, filled_levels, depth).part
}

fn Progress.fill(edit self, sizes: Sizes, shape: Shape, levels: Int, depth: Int) -> Filled<Value> {
  claim if succeeds {
    exemplifies(sizes.types, sizes.side, shape, result.part, depth)
  }

  claim if succeeds {
    value_count(result.part) <= most_values(sizes, shape, levels, depth)
  }

  claim if parts_are_writable(sizes, shape, levels, depth) { succeeds }
  claim terminates
  decreases (max(depth, 0), 0)

  if levels <= 0 { return Filled { part: smallest(sizes, shape, depth) } }
  check_writable(sizes, shape, depth)
  match shape {
    :scalar(scalar) => Filled { part: :sample(scalar) }
    :nullable(inner) => @fill(sizes, inner, levels, depth - 1)
    :list(length, item) => {
      items = @fill_items(sizes, length, item, levels - 1, depth - 1)
      Filled { part: :list(take items.part), has_gained: items.has_gained }
    }
    :record(fields) => {
      members = @fill_members(sizes, fields, levels - 1, depth - 1)
      Filled { part: :object(take members.part), has_gained: members.has_gained }
    }
    :named(name) => {
      definition = sizes.types.get(name) else panic("the parser checks each name")
      if not @nesting.can_fill(name, definition.body) {
        return Filled { part: lean(edit @nesting, sizes, shape, levels, depth) }
      }

      visit = @visits.get(name) else 0
      inner = shape_for_visit(sizes.side, definition.body, visit)
        else return Filled { part: lean(edit @nesting, sizes, shape, levels, depth) }

      @nesting.enter(name, definition.body)
      value = @fill(sizes, inner, levels, depth - 1)
      @nesting.leave(name)

      // With no room, all that it has to show may be in a record that only a later use can reach.
      if value.has_gained or @nesting.has_room() { @visits[name] = visit + 1 }
      value
    }
  }
}

// A list gets one item, and a second if that shows something new, as far as its length allows.
fn Progress.fill_items(
  edit self,
  sizes: Sizes,
  length: Length,
  shape: Shape,
  levels: Int,
  depth: Int,
) -> Filled<List<Value>> {
  claim if succeeds { length.has(result.part.size) }
  claim if succeeds {
    every item in result.part { exemplifies(sizes.types, sizes.side, shape, item, depth) }
  }

  claim if succeeds {
    result.part.sum(item => value_count(item))
      <= 2 * most_values(sizes, shape, levels, depth)
        + length.low * most_if_lean(sizes, shape, levels, depth)
  }

  claim succeeds
    or length.low * most_if_lean(sizes, shape, levels, depth) > max_values
    or not parts_are_writable(sizes, shape, levels, depth)
  decreases (max(depth, 0), 1)

  if length.high == 0 { return Filled { part: [] } }
  first = @fill(sizes, shape, levels, depth)
  var has_gained = length.low == 0 or first.has_gained
  var items: List<Value> = [take first.part]
  if length.high == 1 { return Filled { part: items, has_gained } }

  second = @fill(sizes, shape, levels, depth)
  has_gained = has_gained or second.has_gained
  if second.part != items[0] { items.push(take second.part) }
  if items.size < length.low {
    padding = lean(edit @nesting, sizes, shape, levels, depth)
    check_copies(padding, length.low - items.size)
    items.grow_to(length.low, padding)
  }

  Filled { part: items, has_gained }
}

fn Progress.fill_members(
  edit self,
  sizes: Sizes,
  fields: [Field],
  levels: Int,
  depth: Int,
) -> Filled<List<Member>> {
  claim if succeeds {
    members_exemplify(sizes.types, sizes.side, fields, result.part, depth)
  }

  claim if succeeds {
    1 + result.part.sum(member => value_count(member.value))
      <= most_in_record(sizes, fields, levels, depth)
  }

  claim succeeds
    or most_in_record(sizes, fields, levels, depth) > max_values
    or any field in fields {
      field.is_shown(sizes.side) and not parts_are_writable(sizes, field.shape, levels, depth)
    }

  decreases (max(depth, 0), 1)

  var members = List<Member>(), count = 1, has_gained = false
  for at, field in fields {
    invariant count <= most_in_record(sizes, fields[..at], levels, depth)

    if not field.is_shown(sizes.side) { continue }
    value = @fill(sizes, field.shape, levels, depth)
    has_gained = has_gained or field.is_optional or value.has_gained

    // Fields that are each within the limit could fill memory together.
    count += value.part.count()
    if count > max_values { fail Unwritable.too_many_values }
    members.push(Member { name: field.name, value: take value.part })
  }

  Filled { part: members, has_gained }
}

// Returns what to fill in on this visit to a type, or none if all of it has been shown. A variant
// begins with the alternative that has most to show.
fn shape_for_visit(side: Side, body: Body, visit: Size) -> read Shape? {
  claim if result is some(shape) {
    match body {
      :plain(inner) => identical(shape, inner)
      :variant(alternatives) => any alternative in alternatives {
        identical(shape, alternative.shape)
      }
    }
  }

  match body {
    :plain(shape) => if visit == 0 { shape } else { none }
    :variant(alternatives) => {
      if visit >= alternatives.size { return none }
      var order = List.filled_by(alternatives.size, at => at)
      order.sort_by(at => -breadth(side, alternatives[at].shape))
      alternatives[order[visit]].shape
    }
  }
}

// A rough measure of how much a shape has to show. A named type is likely to have some parts.
fn breadth(side: Side, shape: Shape) -> Int {
  match shape {
    :scalar(_) => 1
    :nullable(inner) => breadth(side, inner)
    :list(_, item) => 1 + breadth(side, item)
    :record(fields) =>
      1 + fields.sum(field => if field.is_shown(side) { breadth(side, field.shape) } else { 0 })
    :named(_) => 3
  }
}
