import ./loops { endless_types }
import ./parser
import ./types { Side }

test "each alternative has an example, even a recursive one" {
  sizes = Sizes(parser.parse(`variant A { n: int, minus: A, zero }`).types, :request)
  shown = recipes_for(sizes.types, :named("A")).filter_map(recipe => {
    :alternative(_, alternative) = recipe else return none
    "{alternative.name} {example(sizes, recipe).json()}"
  })

  expect shown == [`n {"n":1}`, `minus {"minus":"zero"}`, `zero "zero"`]
}

// A small generated description of the types T0 to T3, and a slow model of it.
type Target = Int where 0 <= it <= 3

type Part =
  | leaf
  | one(Target)
  | two(Target)
  | any_number(Target)
  | optional(Target)
  | nullable(Target)
  | server_set(Target)
  | client_sent(Target)

type Sketch { is_variant: Bool, parts: [Part; 2] }

fn Part.source(self) -> Text {
  match self {
    :leaf => "int"
    :one(target) => "T{target}"
    :two(target) => "list(2..) of T{target}"
    :any_number(target) => "list of T{target}"
    :nullable(target) => "nullable T{target}"
    :optional(target) => "\{ x?: T{target} }"
    :server_set(target) => "\{ server x: T{target} }"
    :client_sent(target) => "\{ client x: T{target} }"
  }
}

fn source_of(sketches: [Sketch]) -> Text {
  var source = ""
  for at, sketch in sketches {
    source.add(if sketch.is_variant { "variant T{at}" } else { "type T{at} =" })
    source.add(" \{ p0: {sketch.parts[0].source()}, p1: {sketch.parts[1].source()} }\n")
  }

  source
}

// Tries every value in which no type is inside itself, as none is in a smallest one.
fn model_size(sketches: [Sketch], side: Side, at: Int, outer: [Int]) -> Int? {
  if outer.has(at) { return none }
  sizes = sketches[at].parts.filter_map(part => model_part_size(sketches, side, part, outer + [at]))
  if sketches[at].is_variant { return 1 + (try sizes.min()) }
  if sizes.size == 2 { 1 + sizes.sum() } else { none }
}

fn model_part_size(sketches: [Sketch], side: Side, part: Part, outer: [Int]) -> Int? {
  match part {
    :leaf | :any_number(_) | :optional(_) | :nullable(_) => 1
    :one(target) => model_size(sketches, side, target, outer)
    :two(target) => 1 + 2 * (try model_size(sketches, side, target, outer))
    :server_set(_) if side == :request => 1
    :client_sent(_) if side == :response => 1
    :server_set(target) | :client_sent(target) =>
      1 + (try model_size(sketches, side, target, outer))
  }
}

fn counted(value: Value) -> Int {
  match value {
    :null | :sample(_) => 1
    :list(items) => 1 + items.sum(item => counted(item))
    :object(members) => 1 + members.sum(member => counted(member.value))
  }
}

// Follows a loop such as "T0.p1 -> T2.p0[] -> T0" through the description.
fn is_real_loop(sketches: [Sketch], side: Side, shown: Str) -> Bool {
  steps = shown.split_text(" -> ").list()
  for at in 1..steps.size {
    part = sketches[steps[at - 1][1] - '0'].parts[steps[at - 1][4] - '0']
    :one(target) | :two(target) | :server_set(target) | :client_sent(target) =
      part else return false
    if (part, side) is (:server_set(_), :request) | (:client_sent(_), :response) { return false }
    if target != steps[at][1] - '0' { return false }
  }

  steps.size >= 2 and steps[0][1] == steps[steps.size - 1][1]
}

test "exactly the endless types are reported, with real loops" (sketches: [Sketch; 4]) {
  types = parser.parse(source_of(sketches)).types
  problems = endless_types(Sizes(types, :request), Sizes(types, :response))
  endless =
    [0, 1, 2, 3].filter(at => Side.all.any(side => model_size(sketches, side, at, []) is none))
  expect problems.map(problem => Int(problem.message[1] - '0')) == endless

  for at, problem in problems {
    head = problem.message.cut_text("shown for ").1 else problem.message
    expect problems.first_where(other => other.message[..2] == head[..2]) is some(spelled)
      and spelled.message.cut_text(" the loop ").1 is some(shown)
      and Side.all.any(side => {
        model_size(sketches, side, endless[at], []) is none and is_real_loop(sketches, side, shown)
      })
  }
}

test "every finite description gets its examples" (sketches: [Sketch; 4], side: Side) {
  if [0, 1, 2, 3].any(at => model_size(sketches, side, at, []) is none) { return }
  sizes = Sizes(parser.parse(source_of(sketches)).types, side)
  for at, sketch in sketches {
    recipes = recipes_for(sizes.types, :named("T{at}"))
    counts = recipes.map(recipe => counted(example(sizes, recipe)))
    expect counts[0] == model_size(sketches, side, at, [])
    expect counts.size == if sketch.is_variant { 4 } else { 2 }
  }
}
