// The limits on an example's size.
import ./limits { is_small_enough }
import ./validity { code_point_count }
import ./values { Value }

pub const max_values = 100_000

// This is for an example's texts and field names together.
pub const max_code_points = 1_000_000

// Why a finite value can't be an example.
pub table Unwritable | message: Str {
  too_many_values    | "is too large: the limit is 100,000 JSON values"
  too_much_text      | "is too large: the limit is 1,000,000 code points"
  too_deep           | "nests too deeply to write"
}

// Returns the value, unless it's over a limit.
pub fn size_checked(take value: Value) -> Value {
  claim succeeds == is_small_enough(old value)
  claim if succeeds { identical(result, old value) }

  if value.count() > max_values { fail Unwritable.too_many_values }
  if room_after(value, max_code_points) is none { fail Unwritable.too_much_text }
  value
}

// Takes the value's code points from `room`. It gives up as soon as they don't fit, since a value
// may have billions.
fn room_after(value: Value, room: Size) -> Size? {
  claim match result {
    some(left) => left == room - code_point_count(value)
    none => code_point_count(value) > room
  }

  var left = room
  match value {
    :null => {}
    :sample(scalar) => left = try Size.of(left - scalar.code_points())
    :list(items) => for item in items { left = try room_after(item, left) }
    :object(members) => for member in members {
      left = try room_after(member.value, try Size.of(left - member.name.char_count()))
    }
  }

  left
}
