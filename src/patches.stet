// Requests that change some of a record's fields.
import ./examples { Recipe, is_example }
import ./patch_validity {
  Steps, are_patch_samples, covers_current_fields, field_depth, followed, is_fuller_patch, is_patch,
  is_smallest_patch, record_is_set, sets, stands_for,
}
import ./problems { Problem }
import ./samples { Sample, are_samples_from, is_sample_from }
import ./service { Service }
import ./sizes { Sizes }
import ./types { Field, Shape, Types }
import ./values { Value }

// `name` is the one that it's declared under.
type Record { name: Str, fields: [Field] }

// Every type has to have a finite value, or following its name may never end.
fn record_named(types: Types, name: Str) -> Record? {
  claim if result is some(record) { stands_for(types, name, record.fields) }

  var current = name
  spec var steps = Steps { count: 0 }
  loop {
    invariant steps.count >= 0 and followed(types, name, steps.count) == current

    match (types.get(current) else panic("the parser checks each name")).body {
      :plain(:named(next)) => current = next
      :plain(:record(fields)) => return Record { name: current, fields }
      else => return none
    }

    spec steps = Steps { count: steps.count + 1 }
  }
}

pub fn patch_problems(service: Service) -> List<Problem> {
  service.operations.filter_map(operation => {
    :patch(name, offset) = (try operation.request).payload else return none
    mistake(service.types, name).map(message => Problem { offset, message })
  })
}

fn mistake(types: Types, name: Str) -> Text? {
  record = record_named(types, name) else return "a patch needs a record, and {name} isn't one"
  if record.fields.any(field => field.is_changeable()) { return none }
  "a patch of {name} has nothing to set, since it can't have a server or a fixed field"
}

fn patched_record(types: Types, name: Str) -> Record {
  record_named(types, name) else panic("a patch of anything but a record has been refused")
}

// Returns the fields that a patch may have, each of which is optional there.
pub fn patch_fields(types: Types, name: Str) -> List<Field> {
  changeable(patched_record(types, name).fields).map(field => Field { ..field, is_optional: true })
}

pub fn patch_recipes(requests: Sizes, name: Str) -> List<Recipe> {
  require requests.side == :request
  claim every samples: List<Sample> {
    if are_samples_from(requests, result, samples) { are_patch_samples(requests, name, samples) }
  }

  record = patched_record(requests.types, name)
  [smallest_recipe(requests, record.fields), fuller_recipe(requests, record)]
}

fn smallest_recipe(requests: Sizes, fields: [Field]) -> Recipe {
  proved require requests.side == :request
  claim every sample: Sample {
    if is_sample_from(requests, result, sample) { is_smallest_patch(requests, fields, sample) }
  }

  shape = smallest_shape(requests, fields)
  prove every value: Value {
    if is_example(requests, shape, value) {
      shape is :record(shown)
        and value is :object(members)
        and members.size == 1
        and sets(requests.types, members[0], shown[0], field_depth)
        and is_patch(requests.types, fields, members, field_depth)
    }
  } by {
    record_is_set(requests.types, shape, value)
  }

  :smallest_patch(shape)
}

fn fuller_recipe(requests: Sizes, record: Record) -> Recipe {
  proved require requests.side == :request
  claim every sample: Sample {
    if is_sample_from(requests, result, sample) {
      is_fuller_patch(requests.types, record.fields, sample)
    }
  }

  shape = fuller_shape(requests, record.fields)
  prove every value: Value {
    if is_example(requests, shape, value) {
      value is :object(members)
        and is_patch(requests.types, record.fields, members, field_depth)
        and covers_current_fields(requests.types, record.fields, members)
    }
  } by {
    record_is_set(requests.types, shape, value)
  }

  :fuller_patch(record.name, shape)
}

// Each example is built as that of a record which requires the fields to show. This one's field
// is only deprecated if all that the patch may set are.
fn smallest_shape(requests: Sizes, fields: [Field]) -> Shape {
  allowed = changeable(fields)
  field = allowed.min_by(field => {
    (field.is_deprecated, requests.of(field.shape) else panic("every type is finite"))
  }) else panic("a patch with nothing to set has been refused")

  :record([Field { ..field, is_optional: false }])
}

// A patch has to set something, even if all that it may set is deprecated.
fn fuller_shape(requests: Sizes, fields: [Field]) -> Shape {
  require fields.any(field => field.is_changeable())

  current = changeable(fields).filter(field => not field.is_deprecated)
  if current.is_empty() { return smallest_shape(requests, fields) }
  :record(current.map(field => Field { ..field, is_optional: false }))
}

fn changeable(fields: [Field]) -> List<Field> { fields.filter(field => field.is_changeable()) }
