// Builds a shape's smallest value, which leaves every recursion by the shortest way out.
import ./deprecation { exemplifies, members_exemplify }
import ./limits { is_writable, nests_within }
import ./sizes { Sizes, least, least_record, too_large }
import ./types { Field, Shape }
import ./validity { can_be_left_out, value_count }
import ./values { Member, Value }
import ./writable { Unwritable }

// `depth` is how many more levels the recursion may go down.
pub fn smallest(sizes: Sizes, shape: Shape, depth: Int) -> Value {
  claim if succeeds { exemplifies(sizes.types, sizes.side, shape, result, depth) }
  claim if succeeds {
    least(sizes.by_name, sizes.side, shape) is some(size) and size == value_count(result)
  }

  claim succeeds == is_writable(sizes, shape, depth)
  claim never panics except [check_writable, "deep recursion"]
  claim terminates
  decreases (max(depth, 0), 0)

  check_writable(sizes, shape, depth)
  match shape {
    :scalar(scalar) => :sample(scalar)
    :nullable(_) => :null
    :list(length, _) if length.low == 0 => :list([])
    :list(length, item) => :list(List.filled(length.low, smallest(sizes, item, depth - 1)))
    :record(fields) => :object(required_members(sizes, fields, depth - 1))
    :named(name) => {
      definition = sizes.types.get(name) else panic("the parser checks each name")
      match definition.body {
        :plain(inner) => smallest(sizes, inner, depth - 1)
        :variant(alternatives) => {
          way_out = sizes.shortest_way_out(alternatives)
            else panic("a variant that has a size has a way out")
          smallest(sizes, way_out.shape, depth - 1)
        }
      }
    }
  }
}

// Panics if the shape has no finite value.
pub fn check_writable(sizes: Sizes, shape: Shape, depth: Int) {
  size = sizes.of(shape) else panic("endless types are reported before any example is built")
  if size == too_large { fail Unwritable.too_many_values }
  if depth <= 0 { fail Unwritable.too_deep }
}

fn required_members(sizes: Sizes, fields: [Field], depth: Int) -> List<Member> {
  claim if succeeds {
    members_exemplify(sizes.types, sizes.side, fields, result, depth)
  }

  claim if succeeds { has_least_size(sizes, fields, result) }
  claim succeeds == every field in fields {
    can_be_left_out(field, sizes.side) or is_writable(sizes, field.shape, depth)
  }

  claim never panics except [check_writable, "deep recursion"]
  claim terminates
  decreases (max(depth, 0), 1)

  var members = List<Member>()
  for field in fields {
    if field.is_required(sizes.side) {
      members.push(Member { name: field.name, value: smallest(sizes, field.shape, depth) })
    }
  }

  members
}

spec fn has_least_size(sizes: Sizes, fields: [Field], members: [Member]) -> Bool {
  least_record(sizes.by_name, sizes.side, fields) is some(size)
    and size == min(1 + members.sum(member => value_count(member.value)), too_large)
}
