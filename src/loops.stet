// Explains why types have no finite value.
import graph { Graph }
import ./problems { Problem }
import ./sizes { Sizes, has_size_if_finite }
import ./types { Body, Definition, Shape, Side, Types }
import ./validity { is_finite }

// A place, such as Order.customer, that has to hold a type with no finite value. Types are numbered
// by their position in the description.
type Need { place: Text, target: Size }

// Why a type has no finite value. Each loop is spelled out once, for the type `head`.
type Cause = own_loop(places: List<Text>) | leads_into(place: Text, head: Size)

type Search { needs: List<List<Need>>, needed_by: Graph, causes: List<Cause?> }

// Returns a problem for each type that has no finite value.
pub fn endless_types(sizes: Sizes) -> List<Problem> {
  claim reports_endless_types(result, sizes.types, sizes.side)

  prove every name, _ in sizes.types {
    sizes.by_name.has(name) == is_finite(sizes.types, sizes.side, name)
  } by {
    has_size_if_finite(sizes, name)
  }

  var problems = List<Problem>()
  for position, cause in causes(sizes) {
    invariant every earlier in 0..position {
      sizes.by_name.has(sizes.types.key_at(earlier)) or any problem in problems {
        reports(problem, sizes.types.key_at(earlier), sizes.types.value_at(earlier))
      }
    }

    name = sizes.types.key_at(position)
    if sizes.by_name.has(name) { continue }

    reason = match cause else panic("an endless type needs another, so it leads into a loop") {
      :own_loop(places) => "of the loop {places.join(" -> ")} -> {name}"
      :leads_into(place, head) =>
        "{place} leads into the loop that's shown for {sizes.types.key_at(head)}"
    }

    definition = sizes.types.value_at(position)
    others = if definition.body is :variant([_, _, ..]) {
      ", and no other alternative ends"
    } else {
      ""
    }

    problems.push(Problem {
      offset: definition.offset,
      message: "{name} has no finite value, because {reason}{others}",
    })
  }

  problems
}

// Every type that has no finite value is reported, and nothing else is.
pub spec fn reports_endless_types(problems: [Problem], types: Types, side: Side) -> Bool {
  (every name, definition in types {
    is_finite(types, side, name) or any problem in problems { reports(problem, name, definition) }
  })
    and every problem in problems {
      any name, definition in types {
        reports(problem, name, definition) and not is_finite(types, side, name)
      }
    }
}

pub spec fn reports(problem: Problem, name: Str, definition: Definition) -> Bool {
  problem.offset == definition.offset and problem.message.starts_with(name + " has no finite value")
}

fn causes(sizes: Sizes) -> List<Cause?> {
  claim result.size == sizes.types.size

  needs = sizes.types.map((name, definition) => needs_of(sizes, name, definition.body))
  all_needs = Graph.of_lists(needs.map(own => own.map(need => Int(need.target))))
  var search = Search {
    needs,
    needed_by: all_needs.reversed(),
    causes: List.filled(sizes.types.size, none),
  }

  // A loop with no variant in it is at fault whatever else is mended.
  forced = all_needs.filter_edges((source, _) => sizes.types.value_at(source).body is :plain(_))
  for cycle in shortest_cycles(forced) { search.blame(cycle) }

  // One through a variant may be innocent, if a deeper loop blocks its way out.
  for cycle in shortest_cycles(all_needs) {
    if search.causes[cycle[0]] is none { search.blame(cycle) }
  }

  take search.causes
}

// Returns one cycle for each group of types that need each other, with the deepest groups first.
// A cycle begins and ends with its group's first type.
fn shortest_cycles(needs: Graph) -> List<List<Int>> {
  components = needs.strongly_connected_components()
  components.to_lists().filter_map(members => {
    head = members.min() else panic("a component has a member")
    if needs.is_on_cycle(components, head) {
      needs.shortest_path(head, node => node == head)
    } else {
      none
    }
  })
}

// Makes the cycle the cause for its first type, and for all that lead there and have no cause yet.
fn Search.blame(edit self, cycle: [Int]) {
  claim @causes.size == old @causes.size

  head = cycle[0]
  @causes[head] = :own_loop(List.filled_by(cycle.size - 1, at => @place(cycle[at], cycle[at + 1])))

  var waiting = Deque<Int>()
  waiting.push_back(head)
  while waiting.pop_front() is some(target) {
    for source in @needed_by.successors(target) {
      if @causes[source] is none {
        @causes[source] = :leads_into(@place(source, target), head)
        waiting.push_back(source)
      }
    }
  }
}

fn Search.place(self, source: Int, target: Int) -> Text {
  (@needs[source].first_where(need => need.target == target)
    else panic("each edge is a need")).place
}

fn needs_of(sizes: Sizes, name: Str, body: Body) -> List<Need> {
  if sizes.by_name.has(name) { return [] }
  match body {
    :plain(shape) => needs_in(sizes, shape, name)
    :variant(alternatives) => alternatives.flat_map(alternative => {
      needs_in(sizes, alternative.shape, "")
        .map(need => Need { ..need, place: "{name}.{alternative.name}" })
    })
  }
}

fn needs_in(sizes: Sizes, shape: Shape, place: Str) -> List<Need> {
  if sizes.of(shape) is not none { return [] }
  match shape {
    :scalar(_) => []
    :list(_, item) => needs_in(sizes, item, "{place}[]")
    :record(fields) => fields.flat_map(field => {
      if field.is_required(sizes.side) {
        needs_in(sizes, field.shape, "{place}.{field.name}")
      } else {
        []
      }
    })
    :named(name) => [
      Need { place, target: sizes.types.position(name) else panic("the parser checks each name") },
    ]
  }
}
