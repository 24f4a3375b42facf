// Explains why types have no finite value.
import graph { Graph }
import ./problems { Problem }
import ./sizes { Sizes, has_size_if_finite }
import ./types { Body, Definition, Shape, Types }
import ./validity { is_finite_on_both_sides }

// A place, such as Order.customer, that has to hold a type with no finite value. Types are numbered
// by their position in the description.
type Need { place: Text, target: Size }

// Why a type has no finite value. Each loop is spelled out once, for the type `head`. If that
// type's report has another loop, a type that leads there spells it out, as a `distant_loop`.
type Cause =
  | own_loop(places: List<Text>)
  | leads_into(place: Text, head: Size)
  | distant_loop(place: Text, head: Size, places: List<Text>)

type Search { needs: List<List<Need>>, needed_by: Graph, causes: List<Cause?> }

// Returns a problem for each type that has no finite value in a request, or none in a response.
pub fn endless_types(requests: Sizes, responses: Sizes) -> List<Problem> {
  proved require requests.side == :request and responses.side == :response
  proved require identical(requests.types, responses.types)
  claim reports_endless_types(result, responses.types)

  types = responses.types
  prove every name, _ in types {
    has_both_sizes(requests, responses, name) == is_finite_on_both_sides(types, name)
  } by {
    has_size_if_finite(requests, name)
    has_size_if_finite(responses, name)
  }

  var problems = List<Problem>()
  for position, cause in causes_to_show(requests, responses) {
    invariant every earlier in 0..position {
      has_both_sizes(requests, responses, types.key_at(earlier)) or any problem in problems {
        reports(problem, types.key_at(earlier), types.value_at(earlier))
      }
    }

    name = types.key_at(position)
    if has_both_sizes(requests, responses, name) { continue }

    reason = match cause else panic("an endless type needs another, so it leads into a loop") {
      :own_loop(places) => "of the loop {places.join(" -> ")} -> {name}"
      :leads_into(place, head) =>
        "{place} leads into the loop that's shown for {types.key_at(head)}"
      :distant_loop(place, head, places) =>
        "{place} leads into the loop {places.join(" -> ")} -> {types.key_at(head)}"
    }

    definition = types.value_at(position)
    others = if definition.body is :variant([_, _, ..]) {
      ", and no other alternative ends"
    } else {
      ""
    }

    problems.push(Problem {
      offset: definition.offset,
      message: "{name} has no finite value, because {reason}{others}",
    })
  }

  problems
}

fn has_both_sizes(requests: Sizes, responses: Sizes, name: Str) -> Bool {
  requests.by_name.has(name) and responses.by_name.has(name)
}

// Every type that lacks a finite value on either side is reported, and nothing else is.
pub spec fn reports_endless_types(problems: [Problem], types: Types) -> Bool {
  (every name, definition in types {
    is_finite_on_both_sides(types, name)
      or any problem in problems { reports(problem, name, definition) }
  })
    and every problem in problems {
      any name, definition in types {
        reports(problem, name, definition) and not is_finite_on_both_sides(types, name)
      }
    }
}

pub spec fn reports(problem: Problem, name: Str, definition: Definition) -> Bool {
  problem.offset == definition.offset and problem.message.starts_with(name + " has no finite value")
}

// A type that's endless on both sides is shown its cause in a response.
fn causes_to_show(requests: Sizes, responses: Sizes) -> List<Cause?> {
  claim result.size == responses.types.size

  var shown = causes(responses, List.filled(responses.types.size, false))
  in_request = causes(requests, shown.map(cause => cause is not none))
  is_shown_another =
    List.filled_by(shown.size, at => shown[at] is not none and shown[at] != in_request[at])

  // By the head of each distant loop, the type whose report spells it out.
  var spelled_by = Map<Size, Size>()
  for position, cause in in_request {
    if shown[position] is not none { continue }
    shown[position] = cause
    if cause is some(:leads_into(place, head)) and is_shown_another[head] {
      some(:own_loop(places)) = in_request[head] else panic("a head has its own loop")
      first = spelled_by.get_or_insert(head, position)
      shown[position] = if first == position {
        :distant_loop(place, head, places)
      } else {
        :leads_into(place, first)
      }
    }
  }

  shown
}

// `is_explained` says which types already have a cause on the other side.
fn causes(sizes: Sizes, is_explained: [Bool]) -> List<Cause?> {
  claim result.size == sizes.types.size

  needs = sizes.types.map((name, definition) => needs_of(sizes, name, definition.body))
  all_needs = Graph.of_lists(needs.map(own => own.map(need => Int(need.target))))
  var search = Search {
    needs,
    needed_by: all_needs.reversed(),
    causes: List.filled(sizes.types.size, none),
  }

  // A loop with no variant in it is at fault whatever else is mended.
  forced = all_needs.filter_edges((source, _) => sizes.types.value_at(source).body is :plain(_))
  for cycle in shortest_cycles(forced, is_explained) { search.blame(cycle) }

  // One through a variant may be innocent, if a deeper loop blocks its way out.
  for cycle in shortest_cycles(all_needs, is_explained) {
    if search.causes[cycle[0]] is none { search.blame(cycle) }
  }

  take search.causes
}

// Returns one cycle for each group of types that need each other, with the deepest groups first.
// A cycle begins and ends with its group's first type that isn't explained, or else its first.
fn shortest_cycles(needs: Graph, is_explained: [Bool]) -> List<List<Int>> {
  components = needs.strongly_connected_components()
  components.to_lists().filter_map(members => {
    head = members.min_by(member => (is_explained[member], member))
      else panic("a component has a member")
    if needs.is_on_cycle(components, head) {
      needs.shortest_path(head, node => node == head)
    } else {
      none
    }
  })
}

// Makes the cycle the cause for its first type, and for all that lead there and have no cause yet.
fn Search.blame(edit self, cycle: [Int]) {
  claim @causes.size == old @causes.size

  head = cycle[0]
  @causes[head] = :own_loop(List.filled_by(cycle.size - 1, at => @place(cycle[at], cycle[at + 1])))

  var waiting = Deque<Int>()
  waiting.push_back(head)
  while waiting.pop_front() is some(target) {
    for source in @needed_by.successors(target) {
      if @causes[source] is none {
        @causes[source] = :leads_into(@place(source, target), head)
        waiting.push_back(source)
      }
    }
  }
}

fn Search.place(self, source: Int, target: Int) -> Text {
  (@needs[source].first_where(need => need.target == target)
    else panic("each edge is a need")).place
}

fn needs_of(sizes: Sizes, name: Str, body: Body) -> List<Need> {
  if sizes.by_name.has(name) { return [] }
  match body {
    :plain(shape) => needs_in(sizes, shape, name)
    :variant(alternatives) => alternatives.flat_map(alternative => {
      needs_in(sizes, alternative.shape, "")
        .map(need => Need { ..need, place: "{name}.{alternative.name}" })
    })
  }
}

fn needs_in(sizes: Sizes, shape: Shape, place: Str) -> List<Need> {
  if sizes.of(shape) is not none { return [] }
  match shape {
    :scalar(_) | :nullable(_) => []
    :list(_, item) => needs_in(sizes, item, "{place}[]")
    :record(fields) => fields.flat_map(field => {
      if field.is_required(sizes.side) {
        needs_in(sizes, field.shape, "{place}.{field.name}")
      } else {
        []
      }
    })
    :named(name) => [
      Need { place, target: sizes.types.position(name) else panic("the parser checks each name") },
    ]
  }
}
