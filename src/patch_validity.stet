// What it means for a text to be a patch's example. Only claims use this.
import ./deprecation { exemplifies, members_exemplify }
import ./json_text { is_json_for }
import ./limits { depth_limit, is_small_enough }
import ./samples { Sample }
import ./sizes { Sizes, least }
import ./types { Field, Shape, Types }
import ./validity { value_count }
import ./values { Member, Value }

// The levels that are left for a field's value, since the patch's own object takes one.
pub const field_depth = depth_limit - 1

// The name that's reached by following `steps` names that each only stand for another.
pub spec fn followed(types: Types, name: Text, steps: Int) -> Text? {
  if steps <= 0 { return name }
  definition = try types.get(try followed(types, name, steps - 1))
  if definition.body is :plain(:named(next)) { next } else { none }
}

// Unlike a bare Int in an `any`, this count has no limit.
pub spec data Steps { count: Int }

// Whether `name` is the record with these fields, directly or through other names.
pub spec fn stands_for(types: Types, name: Text, fields: [Field]) -> Bool {
  any steps: Steps {
    followed(types, name, steps.count) is some(last)
      and types.get(last) is some(definition)
      and definition.body is :plain(:record(own))
      and identical(own[..], fields)
  }
}

pub spec fn may_be_patched(field: Field) -> Bool { field.mark != :server and field.mark != :fixed }

// The member gives the field a whole value, as any request's example would.
pub spec fn sets(types: Types, member: Member, field: Field, depth: Int) -> Bool {
  member.name == field.name and exemplifies(types, :request, field.shape, member.value, depth)
}

// It sets at least one of the record's fields, and none of its server or fixed ones.
pub spec fn is_patch(types: Types, fields: [Field], members: [Member], depth: Int) -> Bool {
  members.size >= 1 and every member in members {
    any field in fields { may_be_patched(field) and sets(types, member, field, depth) }
  }
}

pub spec fn is_current(field: Field) -> Bool { may_be_patched(field) and not field.is_deprecated }

// The member sets some field that a patch allows and that isn't deprecated.
pub spec fn is_current_member(types: Types, fields: [Field], member: Member) -> Bool {
  any field in fields {
    is_current(field) and sets(types, member, field, field_depth)
  }
}

pub spec fn are_patch_samples(requests: Sizes, name: Text, samples: [Sample]) -> Bool {
  any fields: List<Field> {
    stands_for(requests.types, name, fields) and are_patches_of(requests, fields, samples)
  }
}

pub spec fn are_patches_of(requests: Sizes, fields: [Field], samples: [Sample]) -> Bool {
  samples is [smallest, fuller]
    and is_smallest_patch(requests, fields, smallest)
    and is_fuller_patch(requests.types, fields, fuller)
}

// It sets none of the record's deprecated fields while it may set another.
pub spec fn avoids_deprecated(types: Types, fields: [Field], members: [Member]) -> Bool {
  if any field in fields { is_current(field) } {
    every member in members { is_current_member(types, fields, member) }
  }
}

// It sets one field, and no field that a patch allows has a smaller value, except a deprecated one
// that gave way to one that isn't.
pub spec fn is_smallest_patch(requests: Sizes, fields: [Field], sample: Sample) -> Bool {
  sample.purpose == :smallest and any value: Value {
    is_json_for(sample.text, value)
      and is_small_enough(value)
      and value is :object(members)
      and members.size == 1
      and is_patch(requests.types, fields, members, field_depth)
      and avoids_deprecated(requests.types, fields, members)
      and every field in fields {
        if may_be_patched(field) and least(requests.by_name, :request, field.shape) is some(size) {
          value_count(members[0].value) <= size
            or (field.is_deprecated and any other in fields { is_current(other) })
        }
      }
  }
}

pub spec fn is_fuller_patch(types: Types, fields: [Field], sample: Sample) -> Bool {
  sample.purpose == :fuller and any value: Value {
    is_json_for(sample.text, value)
      and is_small_enough(value)
      and value is :object(members)
      and is_patch(types, fields, members, field_depth)
      and covers_current_fields(types, fields, members)
  }
}

// Each field that a patch allows and that isn't deprecated is set, and no other. If there's no such
// field, just one is set.
pub spec fn covers_current_fields(types: Types, fields: [Field], members: [Member]) -> Bool {
  if not (any field in fields { is_current(field) }) { return members.size == 1 }

  avoids_deprecated(types, fields, members) and every field in fields {
    if is_current(field) {
      any member in members { sets(types, member, field, field_depth) }
    }
  }
}

// A valid request for a record that requires every field sets each of them, in order.
pub proof fn each_field_is_set(types: Types, fields: [Field], members: [Member], depth: Int) {
  require members_exemplify(types, :request, fields, members, depth)
  require every field in fields { may_be_patched(field) and not field.is_optional }
  claim members.size == fields.size
  claim every at, field in fields { sets(types, members[at], field, depth) }

  if not fields.is_empty() {
    each_field_is_set(types, fields[..fields.size - 1], members[..members.size - 1], depth)
  }
}

// The same for a whole example.
pub proof fn record_is_set(types: Types, shape: Shape, value: Value) {
  require exemplifies(types, :request, shape, value, depth_limit)
  require shape is :record(fields)
    and every field in fields { may_be_patched(field) and not field.is_optional }
  claim shape is :record(fields)
    and value is :object(members)
    and members.size == fields.size
    and every at, field in fields { sets(types, members[at], field, field_depth) }

  if shape is :record(fields) and value is :object(members) {
    each_field_is_set(types, fields, members, field_depth)
  }
}
