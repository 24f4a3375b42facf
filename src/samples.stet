// Examples as text that a reader can copy.
import json
import ./examples { Examples, examples_of }
import ./json_text { is_json_for }
import ./sizes { Sizes }
import ./types { Shape }
import ./values { Value }

pub type Purpose = smallest | fuller | alternative(name: Text)
pub data Sample { purpose: Purpose, text: Text }

// Returns each of the shape's examples as JSON.
pub fn json_samples(sizes: Sizes, shape: Shape) -> List<Sample> {
  samples_from(examples_of(sizes, shape), (_, value) => indented_json(value))
}

pub fn samples_from(examples: Examples, write: fn(Purpose, Value) -> Text) -> List<Sample> {
  var samples: List<Sample> = [
    Sample { purpose: :smallest, text: write(:smallest, examples.smallest) },
    Sample { purpose: :fuller, text: write(:fuller, examples.fuller) },
  ]
  for example in examples.alternatives {
    purpose = Purpose.alternative(example.name)
    samples.push(Sample { purpose, text: write(purpose, example.value) })
  }

  samples
}

pub fn indented_json(value: Value) -> Text {
  claim is_json_for(result, value)

  json.pretty(value.json())
}
