// How far a fuller example goes.
//
// Filling in everything would never end for a recursive type, and would put a whole service on each
// page for a well-connected one. So an example only reaches through the first `filled_levels`
// levels of JSON and the first `filled_types` named records or variants, and not into a type that's
// inside itself. Three builders keep to that:
// - fuller.stet fills in what's in reach, though each named type only once.
// - lean.stet builds the rest. It's smallest, but for values in place of the nulls that are in
//   reach.
// - extended.stet takes over if that was no larger than the smallest example. It looks out of reach
//   too for something to add.
import ./types { Body, Shape }

pub const filled_levels = 5
const filled_types = 2

// The named types that a builder is inside. `counted` has the records and variants.
pub type Nesting { counted: Set<Text> = Set(), others: Set<Text> = Set() }

pub fn Nesting.new() -> Nesting { Nesting {} }

// For an example that begins inside the record or variant `name`.
pub fn Nesting.inside(name: Str) -> Nesting {
  var nesting = Nesting {}
  nesting.counted.add(name)
  nesting
}

pub fn Nesting.enter(edit self, name: Str, body: Body) {
  // A recursion has to go through some other type too.
  if body is :plain(:scalar(_) | :named(_)) { return }
  _ = if is_counted(body) { @counted.add(name) } else { @others.add(name) }
}

pub fn Nesting.leave(edit self, name: Str) {
  _ = @counted.swap_remove(name)
  _ = @others.swap_remove(name)
}

pub fn Nesting.is_inside(self, name: Str) -> Bool { @counted.has(name) or @others.has(name) }

// Filling in asks this before it enters a type, and so stays in reach.
pub fn Nesting.can_fill(self, name: Str, body: Body) -> Bool {
  not @is_inside(name) and (@has_room() or not is_counted(body))
}

// Whether one more record or variant would be in reach.
pub fn Nesting.has_room(self) -> Bool { reaches(@counted.size + 1) }

// The other builders have to enter whatever a value needs, so they ask this once they're inside.
pub fn Nesting.is_in_reach(self) -> Bool { reaches(@counted.size) }

fn reaches(nested_types: Int) -> Bool { nested_types <= filled_types }

fn is_counted(body: Body) -> Bool {
  if body is :plain(shape) { is_record(shape) } else { true }
}

fn is_record(shape: Shape) -> Bool {
  if shape is :nullable(inner) { is_record(inner) } else { shape is :record(_) }
}
