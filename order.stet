// Says which modes may follow which, and finds the route from one to another.
import graph { Graph }
import ./controller { ModeId }

// Only a mode that declared a list has an entry. Each list is in ascending order, which is the
// order that the modes were declared in.
pub data Order { lists: Map<ModeId, List<ModeId>> = Map() }

pub fn Order.allows(self, from: ModeId, to: ModeId) -> Bool {
  list = @lists.get(from) else return true
  list.has(to)
}

// Whether no list names a mode beyond the first `count`.
pub spec fn Order.is_within(self, count: Int) -> Bool {
  every _, list in @lists {
    every mode in list { mode < count }
  }
}

pub spec fn Order.is_listed(self, mode: ModeId) -> Bool {
  any _, list in @lists { list.has(mode) }
}

// Whether each of the modes may follow the one before it, and the first may follow `from`.
pub spec fn Order.allows_route(self, from: ModeId, modes: [ModeId]) -> Bool {
  every i, mode in modes {
    @allows(if i == 0 { from } else { modes[i - 1] }, mode)
  }
}

// A mode that the search has reached, and the position of the visit that led to it.
type Visit { mode: ModeId, previous: Size }

// Whether the visits begin at `from`, and each of the others may follow an earlier one.
spec fn Order.is_search_from(self, from: ModeId, visits: [Visit]) -> Bool {
  visits.size > 0 and visits[0].mode == from and every i in 1..visits.size {
    visits[i].previous < i
      and @allows(visits[visits[i].previous].mode, visits[i].mode)
      and @is_listed(visits[i].mode)
  }
}

// Returns the modes to enter in turn, to get from one mode to another in the fewest changes. In a
// tie, each step goes to the mode that was declared first.
pub fn Order.route(self, from: ModeId, to: ModeId) -> List<ModeId> {
  claim @allows_route(from, result) and (result.last() else from) == to
  claim every mode in result { mode == to or @is_listed(mode) }
  claim if from != to and @allows(from, to) { result.size == 1 }

  if from == to { return [] }
  if @allows(from, to) { return [to] }

  // The search is breadth first and takes each list in order, so it meets the best route first.
  var visits: List<Visit> = [Visit { mode: from, previous: 0 }], seen = Set.of([from]), at = 0
  while visits.get(at) is some(visit) {
    invariant @is_search_from(from, visits)

    if @allows(visit.mode, to) { return @trace_back(visits, at, to) }
    for mode in @lists[visit.mode] {
      if seen.add(mode) { visits.push(Visit { mode, previous: at }) }
    }

    at += 1
  }

  panic("every mode can be reached from every other")
}

// Returns the modes that led to the visit at `last`, without the first, and then `to`.
fn Order.trace_back(self, visits: [Visit], last: Size, to: ModeId) -> List<ModeId> {
  proved require last < visits.size and @is_search_from(visits[0].mode, visits)
  proved require @allows(visits[last].mode, to)
  claim @allows_route(visits[0].mode, result) and result.last() == to
  claim every mode in result { mode == to or @is_listed(mode) }

  var modes = Deque.of([to]), at = last
  while at > 0 {
    invariant at < visits.size and @allows_route(visits[at].mode, modes.items())
    invariant modes.items().last() == to
    invariant every mode in modes.items() { mode == to or @is_listed(mode) }

    modes.push_front(visits[at].mode)
    at = visits[at].previous
  }

  modes.into_list()
}

// Of `count` modes, returns one and then another that can't be reached from it, if there are any.
pub fn Order.find_gap(self, count: Size) -> (ModeId, ModeId)? {
  if @lists.is_empty() { return none }

  // The modes that have no list lead to one extra node, which leads to them all. That saves an edge
  // for every pair of modes.
  changes = Graph.filled_by(count + 1, (edit edges, node) => {
    if node == count {
      for mode in 0..count { edges.add(mode) }
    } else if @lists.get(node) is some(list) {
      for mode in list { edges.add(mode) }
    } else {
      edges.add(count)
    }
  })

  // If the first mode leads to all the others, and they all lead back, each leads to every other.
  if changes.reached([0])[..count].find(false) is some(to) { return (0, to) }
  (try changes.reversed().reached([0])[..count].find(false), 0)
}
