// The examples that a page shows for a shape.
import ./deprecation { exemplifies }
import ./fuller { filled, fuller }
import ./limits { is_small_enough, is_within_limits }
import ./nesting { Nesting }
import ./sizes { Sizes, least, nothing_is_smaller }
import ./smallest { smallest }
import ./types { Alternative, Shape, Types }
import ./validity { fits, value_count }
import ./values { Value }
import ./writable { size_checked }

// Examples are built by recursion, which is stopped here so that it can't overflow the stack.
const max_depth_of_example = 4096

// If the shape names a variant, `alternatives` has a value for each of its alternatives, in order.
pub data Examples { smallest: Value, fuller: Value, alternatives: List<AlternativeExample> }
pub data AlternativeExample { name: Text, value: Value }

pub fn examples_of(sizes: Sizes, shape: Shape) -> Examples {
  claim fails
    == (smallest_example failed _ or fuller_example failed _ or alternative_example failed _)
  claim if is_within_limits(sizes, shape) { not (fuller failed _ or filled failed _) }
  claim terminates
  claim if succeeds {
    is_valid(sizes, shape, result.smallest)
      and is_valid(sizes, shape, result.fuller)
      and every example in result.alternatives { is_valid(sizes, shape, example.value) }
  }

  claim if succeeds {
    is_small_enough(result.smallest)
      and is_small_enough(result.fuller)
      and every example in result.alternatives { is_small_enough(example.value) }
  }

  claim if succeeds {
    least(sizes.by_name, sizes.side, shape) is some(size) and size == value_count(result.smallest)
  }

  claim if succeeds {
    result.alternatives.size == alternatives_of(sizes.types, shape).size
      and every at, alternative in alternatives_of(sizes.types, shape) {
        result.alternatives[at].name == alternative.name
          and is_valid_alternative(sizes, alternative, result.alternatives[at].value)
      }
  }

  Examples {
    smallest: smallest_example(sizes, shape),
    fuller: fuller_example(sizes, shape),
    alternatives: alternative_examples(sizes, shape),
  }
}

// Fails as examples_of would, but only holds one example at a time.
pub fn check_examples(sizes: Sizes, shape: Shape) {
  _ = smallest_example(sizes, shape)
  _ = fuller_example(sizes, shape)
  if shape is :named(name) and sizes.types.get(name)?.body is some(:variant(alternatives)) {
    for alternative in alternatives { _ = alternative_example(sizes, name, alternative) }
  }
}

pub fn smallest_example(sizes: Sizes, shape: Shape) -> Value {
  claim succeeds
    == (smallest(sizes, shape, max_depth_of_example) returns value and is_small_enough(value))
  claim if succeeds { is_valid(sizes, shape, result) and is_small_enough(result) }
  claim if is_within_limits(sizes, shape) { smallest returned _ }

  size_checked(smallest(sizes, shape, max_depth_of_example))
}

pub fn fuller_example(sizes: Sizes, shape: Shape) -> Value {
  claim succeeds
    == (fuller(sizes, Nesting(), shape, max_depth_of_example) returns value
      and is_small_enough(value))
  claim if succeeds { is_valid(sizes, shape, result) and is_small_enough(result) }

  size_checked(fuller(sizes, Nesting(), shape, max_depth_of_example))
}

// `name` is that of the record that's patched.
pub fn fuller_patch_example(sizes: Sizes, name: Str, shape: Shape) -> Value {
  claim succeeds == (fuller_patch(sizes, name, shape) returns value and is_small_enough(value))
  claim if succeeds { is_valid(sizes, shape, result) and is_small_enough(result) }

  size_checked(fuller_patch(sizes, name, shape))
}

fn fuller_patch(sizes: Sizes, name: Str, shape: Shape) -> Value {
  // The smallest patch sets one field, so one that sets several is larger already.
  if shape is :record(fields) and fields.size > 1 {
    return filled(sizes, Nesting.inside(name), shape, max_depth_of_example)
  }

  fuller(sizes, Nesting.inside(name), shape, max_depth_of_example)
}

pub proof fn no_valid_value_is_smaller(sizes: Sizes, shape: Shape, value: Value, depth: Int) {
  require fits(sizes.types, sizes.side, shape, value, depth)
  claim if examples_of(sizes, shape) returns examples {
    value_count(examples.smallest) <= value_count(value)
  }

  nothing_is_smaller(sizes, shape, value, depth)
}

fn alternative_examples(sizes: Sizes, shape: Shape) -> List<AlternativeExample> {
  claim if succeeds {
    every example in result { is_valid(sizes, shape, example.value) }
  }

  :named(name) = shape else return []
  definition = sizes.types.get(name) else panic("the parser checks each name")
  :variant(alternatives) = definition.body else return []
  alternatives.map(alternative => AlternativeExample {
    name: alternative.name,
    value: alternative_example(sizes, name, alternative),
  })
}

// `name` is that of the alternative's variant.
pub fn alternative_example(sizes: Sizes, name: Str, alternative: Alternative) -> Value {
  claim succeeds
    == (filled(
      sizes,
      Nesting.inside(name),
      alternative.shape,
      max_depth_of_example - 1,
    ) returns value and is_small_enough(value))
  claim if succeeds {
    is_valid_alternative(sizes, alternative, result) and is_small_enough(result)
  }

  size_checked(filled(sizes, Nesting.inside(name), alternative.shape, max_depth_of_example - 1))
}

// Valid as an example, which is more than valid to send.
pub spec fn is_valid(sizes: Sizes, shape: Shape, value: Value) -> Bool {
  exemplifies(sizes.types, sizes.side, shape, value, max_depth_of_example)
}

pub spec fn is_valid_alternative(sizes: Sizes, alternative: Alternative, value: Value) -> Bool {
  exemplifies(sizes.types, sizes.side, alternative.shape, value, max_depth_of_example - 1)
}

pub spec fn alternatives_of(types: Types, shape: Shape) -> [Alternative] {
  :named(name) = shape else return []
  definition = types.get(name) else return []
  if definition.body is :variant(alternatives) { alternatives } else { [] }
}
