// Says which modes may follow which, and finds the route from one to another.
import graph { Graph }
import ./controller { ModeId }

// Only a mode that declared a list has an entry. Each list is in ascending order, which is the
// order that the modes were declared in.
pub data Order { lists: Map<ModeId, List<ModeId>> = Map() }

pub fn Order.allows(self, from: ModeId, to: ModeId) -> Bool {
  list = @lists.get(from) else return true
  list.has(to)
}

// A mode that the search has reached, and the position of the visit that led to it.
type Visit { mode: ModeId, previous: Size }

// Returns the modes to enter in turn, to get from one mode to another in the fewest changes. In a
// tie, each step goes to the mode that was declared first.
pub fn Order.route(self, from: ModeId, to: ModeId) -> List<ModeId> {
  if from == to { return [] }
  if @allows(from, to) { return [to] }

  // The search is breadth first and takes each list in order, so it meets the best route first.
  var visits: List<Visit> = [Visit { mode: from, previous: 0 }], seen = Set.of([from]), at = 0
  while visits.get(at) is some(visit) {
    if @allows(visit.mode, to) { return trace_back(visits, at, to) }
    for mode in @lists[visit.mode] {
      if seen.add(mode) { visits.push(Visit { mode, previous: at }) }
    }

    at += 1
  }

  panic("every mode can be reached from every other")
}

// Returns the modes that led to the visit at `last`, without the first, and then `to`.
fn trace_back(visits: [Visit], last: Size, to: ModeId) -> List<ModeId> {
  var modes = Deque.of([to]), at = last
  while at > 0 {
    modes.push_front(visits[at].mode)
    at = visits[at].previous
  }

  modes.into_list()
}

// Of `count` modes, returns one and then another that can't be reached from it, if there are any.
pub fn Order.find_gap(self, count: Size) -> (ModeId, ModeId)? {
  if @lists.is_empty() { return none }

  // The modes that have no list lead to one extra node, which leads to them all. That saves an edge
  // for every pair of modes.
  changes = Graph.filled_by(count + 1, (edit edges, node) => {
    if node == count {
      for mode in 0..count { edges.add(mode) }
    } else if @lists.get(node) is some(list) {
      for mode in list { edges.add(mode) }
    } else {
      edges.add(count)
    }
  })

  // If the first mode leads to all the others, and they all lead back, each leads to every other.
  if changes.reached([0])[..count].find(false) is some(to) { return (0, to) }
  (try changes.reversed().reached([0])[..count].find(false), 0)
}
