// Builds the parts of a fuller example that aren't filled in. Such a lean value is a smallest one,
// but for having a value in place of each null that's within the example's reach (nesting.stet).
import ./deprecation { exemplifies, members_exemplify }
import ./limits { most_if_lean, most_in_lean_record, parts_are_writable }
import ./nesting { Nesting }
import ./sizes { Sizes }
import ./smallest { check_writable, smallest }
import ./types { Field, Shape }
import ./validity { value_count }
import ./values { Member, Value }
import ./writable { Unwritable, max_values }

// `depth` is how many more levels the recursion may go down.
pub fn lean(edit nesting: Nesting, sizes: Sizes, shape: Shape, levels: Int, depth: Int) -> Value {
  claim if succeeds { exemplifies(sizes.types, sizes.side, shape, result, depth) }
  claim if succeeds {
    value_count(result) <= most_if_lean(sizes, shape, levels, depth)
  }

  claim if parts_are_writable(sizes, shape, levels, depth) { succeeds }
  claim terminates
  decreases (max(depth, 0), 0)

  if levels <= 0 { return smallest(sizes, shape, depth) }
  check_writable(sizes, shape, depth)
  match shape {
    :scalar(scalar) => :sample(scalar)
    :nullable(inner) => lean(edit nesting, sizes, inner, levels, depth - 1)
    :list(length, _) if length.low == 0 => :list([])
    :list(length, item) => {
      value = lean(edit nesting, sizes, item, levels - 1, depth - 1)
      check_copies(value, length.low)
      :list(List.filled(length.low, value))
    }
    :record(_) if not nesting.is_in_reach() => smallest(sizes, shape, depth)
    :record(fields) => :object(lean_members(edit nesting, sizes, fields, levels - 1, depth - 1))
    :named(name) => {
      if nesting.is_inside(name) { return smallest(sizes, shape, depth) }
      definition = sizes.types.get(name) else panic("the parser checks each name")
      nesting.enter(name, definition.body)
      value = match definition.body {
        :plain(inner) => lean(edit nesting, sizes, inner, levels, depth - 1)
        :variant(alternatives) => {
          way_out = sizes.shortest_way_out(alternatives)
            else panic("a variant that has a size has a way out")
          lean(edit nesting, sizes, way_out.shape, levels, depth - 1)
        }
      }

      nesting.leave(name)
      value
    }
  }
}

// Copies of a value that's within the limit could fill memory together.
pub fn check_copies(value: Value, copies: Size) {
  if i128(copies) * i128(value.count()) > max_values { fail Unwritable.too_many_values }
}

fn lean_members(
  edit nesting: Nesting,
  sizes: Sizes,
  fields: [Field],
  levels: Int,
  depth: Int,
) -> List<Member> {
  claim if succeeds {
    members_exemplify(sizes.types, sizes.side, fields, result, depth)
  }

  claim if succeeds {
    1 + result.sum(member => value_count(member.value))
      <= most_in_lean_record(sizes, fields, levels, depth)
  }

  claim succeeds
    or most_in_lean_record(sizes, fields, levels, depth) > max_values
    or any field in fields {
      field.is_required(sizes.side) and not parts_are_writable(sizes, field.shape, levels, depth)
    }

  decreases (max(depth, 0), 1)

  var members = List<Member>(), count = 1
  for at, field in fields {
    invariant count <= most_in_lean_record(sizes, fields[..at], levels, depth)

    if not field.is_required(sizes.side) { continue }
    value = lean(edit nesting, sizes, field.shape, levels, depth)
    count += value.count()
    if count > max_values { fail Unwritable.too_many_values }
    members.push(Member { name: field.name, value })
  }

  members
}
