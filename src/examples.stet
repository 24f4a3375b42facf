// The examples that a page shows for a shape.
import ./deprecation { exemplifies }
import ./fuller { filled, fuller }
import ./limits { depth_limit, is_small_enough, is_within_limits, is_writable, parts_are_writable }
import ./nesting { Nesting }
import ./sizes { Sizes, least, nothing_is_smaller }
import ./smallest { smallest }
import ./types { Alternative, Shape, Types }
import ./validity { is_valid, value_count }
import ./values { Value }
import ./writable { size_checked }

// Examples are built by recursion, which is stopped here so that it can't overflow the stack.
const max_depth_of_example = 4096

// Says how to build one example. A page's examples are listed as recipes, so that one list serves
// both to check them, without holding them all, and to show them.
pub type Recipe =
  | smallest(read Shape)
  | fuller(read Shape)
  | alternative(variant: Str, read Alternative)
  | smallest_patch(Shape)  // A patch's shape has just the fields to set.
  | fuller_patch(record: Str, Shape)

pub fn Recipe.shape(self) -> read Shape {
  match self {
    :smallest(shape) | :fuller(shape) => shape
    :alternative(_, alternative) => alternative.shape
    :smallest_patch(shape) | :fuller_patch(_, shape) => shape
  }
}

pub fn recipes_for(types: Types, shape: Shape) -> List<Recipe> {
  claim are_recipes_for(types, shape, result)
  claim terminates

  var recipes: List<Recipe> = [:smallest(shape), :fuller(shape)]
  :named(name) = shape else return recipes
  definition = types.get(name) else panic("the parser checks each name")
  :variant(alternatives) = definition.body else return recipes
  for alternative in alternatives { recipes.push(:alternative(name, alternative)) }

  recipes
}

pub fn example(sizes: Sizes, recipe: Recipe) -> Value {
  claim succeeds == (built(sizes, recipe) returns value and is_small_enough(value))
  claim if succeeds { follows(sizes, recipe, result) and is_small_enough(result) }
  claim terminates

  size_checked(built(sizes, recipe))
}

// Fails if any of the examples is refused. It only holds one at a time.
pub fn check_examples(sizes: Sizes, recipes: [Recipe]) {
  claim fails == example failed _

  for recipe in recipes { _ = example(sizes, recipe) }
}

fn built(sizes: Sizes, recipe: Recipe) -> Value {
  claim if succeeds { follows(sizes, recipe, result) }
  claim if can_be_built(sizes, recipe) { succeeds }
  claim if recipe is :smallest(_) | :smallest_patch(_) {
    succeeds == is_writable(sizes, recipe.shape(), depth_limit)
  }

  claim terminates

  shape = recipe.shape()
  depth = max_depth_of_example
  match recipe {
    :smallest(_) | :smallest_patch(_) => smallest(sizes, shape, depth)
    :fuller(_) => fuller(sizes, Nesting(), shape, depth)

    // The variant's name counts as a level.
    :alternative(variant, _) => filled(sizes, Nesting.inside(variant), shape, depth - 1)

    // The smallest patch sets one field, so one that sets several is larger already.
    :fuller_patch(record, _) if shape is :record(fields) and fields.size > 1 =>
      filled(sizes, Nesting.inside(record), shape, depth)
    :fuller_patch(record, _) => fuller(sizes, Nesting.inside(record), shape, depth)
  }
}

// A smallest example, a fuller one, and then one for each alternative, in order.
pub spec fn are_recipes_for(types: Types, shape: Shape, recipes: [Recipe]) -> Bool {
  alternatives = alternatives_of(types, shape)
  recipes.size == 2 + alternatives.size
    and recipes[0] is :smallest(first)
    and identical(first, shape)
    and recipes[1] is :fuller(second)
    and identical(second, shape)
    and every at, alternative in alternatives {
      recipes[2 + at] is :alternative(_, own) and identical(own, alternative)
    }
}

// The value is what the recipe asks for.
pub spec fn follows(sizes: Sizes, recipe: Recipe, value: Value) -> Bool {
  match recipe {
    :smallest(_) | :smallest_patch(_) => is_example(sizes, recipe.shape(), value)
      and least(sizes.by_name, sizes.side, recipe.shape()) is some(size)
      and size == value_count(value)
    :fuller(_) | :fuller_patch(_, _) => is_example(sizes, recipe.shape(), value)
    :alternative(_, alternative) => is_alternative_example(sizes, alternative, value)
  }
}

// Only its measured size can then refuse the example.
pub spec fn can_be_built(sizes: Sizes, recipe: Recipe) -> Bool {
  if recipe is :alternative(_, alternative) {
    parts_are_writable(sizes, alternative.shape, 5, depth_limit - 1)
  } else {
    is_within_limits(sizes, recipe.shape())
  }
}

// An alternative's example is one of its variant too.
pub proof fn each_is_for_the_shape(sizes: Sizes, shape: Shape, recipes: [Recipe], at: Int) {
  require are_recipes_for(sizes.types, shape, recipes) and 0 <= at < recipes.size
  claim if example(sizes, recipes[at]) returns value { is_example(sizes, shape, value) }
}

pub proof fn none_is_needlessly_refused(sizes: Sizes, shape: Shape, recipes: [Recipe]) {
  require are_recipes_for(sizes.types, shape, recipes) and is_within_limits(sizes, shape)
  claim every recipe in recipes { can_be_built(sizes, recipe) }
}

pub proof fn no_valid_value_is_smaller(sizes: Sizes, shape: Shape, value: Value, depth: Int) {
  require is_valid(sizes.types, sizes.side, shape, value, depth)
  claim if example(sizes, :smallest(shape)) returns shown {
    value_count(shown) <= value_count(value)
  }

  nothing_is_smaller(sizes, shape, value, depth)
}

// The value is valid, isn't too deep, and leaves out the deprecated fields that it can.
pub spec fn is_example(sizes: Sizes, shape: Shape, value: Value) -> Bool {
  exemplifies(sizes.types, sizes.side, shape, value, max_depth_of_example)
}

pub spec fn is_alternative_example(sizes: Sizes, alternative: Alternative, value: Value) -> Bool {
  exemplifies(sizes.types, sizes.side, alternative.shape, value, max_depth_of_example - 1)
}

pub spec fn alternatives_of(types: Types, shape: Shape) -> [Alternative] {
  :named(name) = shape else return []
  definition = types.get(name) else return []
  if definition.body is :variant(alternatives) { alternatives } else { [] }
}
