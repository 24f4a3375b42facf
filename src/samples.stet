// Examples as text that a reader can copy.
import json
import ./examples {
  Recipe, alternatives_of, example, is_example, is_alternative_example, recipes_for,
}
import ./json_text { is_json_for }
import ./limits { is_small_enough }
import ./sizes { Sizes, least }
import ./types { Alternative, Shape }
import ./validity { value_count }
import ./values { Value }

pub type Purpose = smallest | fuller | alternative(name: Text)
pub data Sample { purpose: Purpose, text: Text }

// Returns each of the shape's examples as JSON.
pub fn json_samples(sizes: Sizes, shape: Shape) -> List<Sample> {
  claim if succeeds { are_samples_of(sizes, shape, result) }

  samples_from(sizes, recipes_for(sizes.types, shape))
}

pub fn samples_from(sizes: Sizes, recipes: [Recipe]) -> List<Sample> {
  claim fails == example failed _
  claim if succeeds { are_samples_from(sizes, recipes, result) }

  recipes.map(recipe => sample_from(sizes, recipe))
}

fn sample_from(sizes: Sizes, recipe: Recipe) -> Sample {
  claim if succeeds { is_sample_from(sizes, recipe, result) }

  Sample { purpose: purpose_of(recipe), text: indented_json(example(sizes, recipe)) }
}

fn purpose_of(recipe: Recipe) -> Purpose {
  match recipe {
    :smallest(_) | :smallest_patch(_) => :smallest
    :fuller(_) | :fuller_patch(_, _) => :fuller
    :alternative(_, alternative) => :alternative(alternative.name)
  }
}

fn indented_json(value: Value) -> Text {
  claim is_json_for(result, value)

  json.pretty(value.json())
}

pub spec fn are_samples_from(sizes: Sizes, recipes: [Recipe], samples: [Sample]) -> Bool {
  samples.size == recipes.size
    and every at, recipe in recipes { is_sample_from(sizes, recipe, samples[at]) }
}

pub spec fn is_sample_from(sizes: Sizes, recipe: Recipe, sample: Sample) -> Bool {
  match recipe {
    :smallest(_) | :smallest_patch(_) => is_smallest_sample(sizes, recipe.shape(), sample)
    :fuller(_) | :fuller_patch(_, _) => is_fuller_sample(sizes, recipe.shape(), sample)
    :alternative(_, alternative) => is_alternative_sample(sizes, alternative, sample)
  }
}

// The samples are the JSON of a smallest valid value, of another valid one, and then of one for
// each alternative, in order. None is too large.
pub spec fn are_samples_of(sizes: Sizes, shape: Shape, samples: [Sample]) -> Bool {
  alternatives = alternatives_of(sizes.types, shape)
  samples.size == 2 + alternatives.size
    and is_smallest_sample(sizes, shape, samples[0])
    and is_fuller_sample(sizes, shape, samples[1])
    and every at, alternative in alternatives {
      is_alternative_sample(sizes, alternative, samples[2 + at])
    }
}

pub spec fn is_smallest_sample(sizes: Sizes, shape: Shape, sample: Sample) -> Bool {
  sample.purpose == :smallest and any value: Value {
    is_json_for(sample.text, value)
      and is_small_enough(value)
      and is_example(sizes, shape, value)
      and least(sizes.by_name, sizes.side, shape) is some(size)
      and size == value_count(value)
  }
}

pub spec fn is_fuller_sample(sizes: Sizes, shape: Shape, sample: Sample) -> Bool {
  sample.purpose == :fuller and any value: Value {
    is_json_for(sample.text, value) and is_small_enough(value) and is_example(sizes, shape, value)
  }
}

pub spec fn is_alternative_sample(sizes: Sizes, alternative: Alternative, sample: Sample) -> Bool {
  sample.purpose is :alternative(name) and name == alternative.name and any value: Value {
    is_json_for(sample.text, value)
      and is_small_enough(value)
      and is_alternative_example(sizes, alternative, value)
  }
}
