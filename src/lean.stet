// Builds the parts of a fuller example that aren't filled in. Such a lean value is a smallest one,
// but for having a value in place of each null that's within the example's depth.
import ./deprecation { exemplifies, members_exemplify }
import ./limits { most_if_lean, most_in_lean_record, parts_are_writable }
import ./sizes { Sizes }
import ./smallest { check_writable, smallest }
import ./types { Body, Field, Shape }
import ./validity { value_count }
import ./values { Member, Value }
import ./writable { Unwritable, max_values }

// A fuller example's depth: by levels of JSON, and by named records and variants.
pub const filled_levels = 5
const filled_types = 2

// The named types that are under way. `counted` has the records and variants.
pub type Nesting { counted: Set<Text> = Set(), others: Set<Text> = Set() }

pub fn Nesting.new() -> Nesting { Nesting {} }

// `name` is that of a record or a variant.
pub fn Nesting.inside(name: Str) -> Nesting {
  var nesting = Nesting {}
  nesting.counted.add(name)
  nesting
}

pub fn Nesting.enter(edit self, name: Str, body: Body) {
  // A recursion has to go through some other type too.
  if body is :plain(:scalar(_) | :named(_)) { return }
  _ = if is_counted(body) { @counted.add(name) } else { @others.add(name) }
}

pub fn Nesting.leave(edit self, name: Str) {
  _ = @counted.swap_remove(name)
  _ = @others.swap_remove(name)
}

fn is_counted(body: Body) -> Bool {
  if body is :plain(shape) { is_record(shape) } else { true }
}

fn is_record(shape: Shape) -> Bool {
  if shape is :nullable(inner) { is_record(inner) } else { shape is :record(_) }
}

fn Nesting.has(self, name: Str) -> Bool { @counted.has(name) or @others.has(name) }

// Whether no further named record or variant is filled in.
pub fn Nesting.is_full(self) -> Bool { @counted.size >= filled_types }

pub fn Nesting.can_fill(self, name: Str, body: Body) -> Bool {
  not @has(name) and not (@is_full() and is_counted(body))
}

// How many of the example's levels are left for the fields of a record that has `levels`.
pub fn Nesting.levels_for_fields(self, levels: Int) -> Int {
  if @counted.size > filled_types { 0 } else { levels - 1 }
}

// `depth` is how many more levels the recursion may go down.
pub fn Nesting.lean(edit self, sizes: Sizes, shape: Shape, levels: Int, depth: Int) -> Value {
  claim if succeeds { exemplifies(sizes.types, sizes.side, shape, result, depth) }
  claim if succeeds {
    value_count(result) <= most_if_lean(sizes, shape, levels, depth)
  }

  claim if parts_are_writable(sizes, shape, levels, depth) { succeeds }
  claim terminates
  decreases (max(depth, 0), 0)

  if levels <= 0 { return smallest(sizes, shape, depth) }
  check_writable(sizes, shape, depth)
  match shape {
    :scalar(scalar) => :sample(scalar)
    :nullable(inner) => @lean(sizes, inner, levels, depth - 1)
    :list(length, _) if length.low == 0 => :list([])
    :list(length, item) => {
      value = @lean(sizes, item, levels - 1, depth - 1)
      check_copies(value, length.low)
      :list(List.filled(length.low, value))
    }
    :record(_) if @counted.size > filled_types => smallest(sizes, shape, depth)
    :record(fields) => :object(@lean_members(sizes, fields, levels - 1, depth - 1))
    :named(name) => {
      if @has(name) { return smallest(sizes, shape, depth) }
      definition = sizes.types.get(name) else panic("the parser checks each name")
      @enter(name, definition.body)
      value = match definition.body {
        :plain(inner) => @lean(sizes, inner, levels, depth - 1)
        :variant(alternatives) => {
          way_out = sizes.shortest_way_out(alternatives)
            else panic("a variant that has a size has a way out")
          @lean(sizes, way_out.shape, levels, depth - 1)
        }
      }

      @leave(name)
      value
    }
  }
}

// Copies of a value that's within the limit could fill memory together.
pub fn check_copies(value: Value, copies: Size) {
  if i128(copies) * i128(value.count()) > max_values { fail Unwritable.too_many_values }
}

fn Nesting.lean_members(
  edit self,
  sizes: Sizes,
  fields: [Field],
  levels: Int,
  depth: Int,
) -> List<Member> {
  claim if succeeds {
    members_exemplify(sizes.types, sizes.side, fields, result, depth)
  }

  claim if succeeds {
    1 + result.sum(member => value_count(member.value))
      <= most_in_lean_record(sizes, fields, levels, depth)
  }

  claim succeeds
    or most_in_lean_record(sizes, fields, levels, depth) > max_values
    or any field in fields {
      field.is_required(sizes.side) and not parts_are_writable(sizes, field.shape, levels, depth)
    }

  decreases (max(depth, 0), 1)

  var members = List<Member>(), count = 1
  for at, field in fields {
    invariant count <= most_in_lean_record(sizes, fields[..at], levels, depth)

    if not field.is_required(sizes.side) { continue }
    value = @lean(sizes, field.shape, levels, depth)
    count += value.count()
    if count > max_values { fail Unwritable.too_many_values }
    members.push(Member { name: field.name, value })
  }

  members
}
