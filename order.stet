// Says which modes may follow which, and finds the route from one to another. Each function
// takes the rules of all the modes, by id.
import graph { Graph }
import ./controller { ModeId, Rules }

pub fn allows(rules: [Rules], from: ModeId, to: ModeId) -> Bool {
  list = rules.get(from)?.followers else return true
  list.has(to)
}

pub spec fn is_listed(rules: [Rules], mode: ModeId) -> Bool {
  any one in rules { one.followers is some(list) and list.has(mode) }
}

// Whether each of the modes may follow the one before it, and the first may follow `from`.
pub spec fn allows_route(rules: [Rules], from: ModeId, modes: [ModeId]) -> Bool {
  every i, mode in modes {
    allows(rules, if i == 0 { from } else { modes[i - 1] }, mode)
  }
}

// A mode that the search has reached, and the position of the visit that led to it.
type Visit { mode: ModeId, previous: Size }

// Whether the visits begin at `from`, and each of the others may follow an earlier one.
spec fn is_search_from(rules: [Rules], from: ModeId, visits: [Visit]) -> Bool {
  visits.size > 0 and visits[0].mode == from and every i in 1..visits.size {
    visits[i].previous < i
      and allows(rules, visits[visits[i].previous].mode, visits[i].mode)
      and is_listed(rules, visits[i].mode)
  }
}

// Returns the modes to enter in turn, to get from one mode to another in the fewest changes. In a
// tie, each step goes to the mode that was declared first.
pub fn route(rules: [Rules], from: ModeId, to: ModeId) -> List<ModeId> {
  claim allows_route(rules, from, result) and (result.last() else from) == to
  claim every mode in result { mode == to or is_listed(rules, mode) }
  claim if from != to and allows(rules, from, to) { result.size == 1 }

  if from == to { return [] }
  if allows(rules, from, to) { return [to] }

  // The search is breadth first and takes each list in order, so it meets the best route first.
  var visits: List<Visit> = [Visit { mode: from, previous: 0 }], seen = Set.of([from]), at = 0
  while visits.get(at) is some(visit) {
    invariant is_search_from(rules, from, visits)

    if allows(rules, visit.mode, to) { return trace_back(rules, visits, at, to) }
    followers = rules[visit.mode].followers else panic("a mode with no list allows any")
    for mode in followers {
      if seen.add(mode) { visits.push(Visit { mode, previous: at }) }
    }

    at += 1
  }

  panic("every mode can be reached from every other")
}

// Returns the modes that led to the visit at `last`, without the first, and then `to`.
fn trace_back(rules: [Rules], visits: [Visit], last: Size, to: ModeId) -> List<ModeId> {
  proved require last < visits.size and is_search_from(rules, visits[0].mode, visits)
  proved require allows(rules, visits[last].mode, to)
  claim allows_route(rules, visits[0].mode, result) and result.last() == to
  claim every mode in result { mode == to or is_listed(rules, mode) }

  var modes = Deque.of([to]), at = last
  while at > 0 {
    invariant at < visits.size and allows_route(rules, visits[at].mode, modes.items())
    invariant modes.items().last() == to

    modes.push_front(visits[at].mode)
    at = visits[at].previous
  }

  modes.into_list()
}

// Returns one mode and then another that can't be reached from it, if there are any.
pub fn find_gap(rules: [Rules]) -> (ModeId, ModeId)? {
  if rules.all(one => one.followers is none) { return none }

  // The modes that have no list lead to one extra node, which leads to them all. That saves an edge
  // for every pair of modes.
  count = rules.size
  changes = Graph.filled_by(count + 1, (edit edges, node) => {
    if node == count {
      for mode in 0..count { edges.add(mode) }
    } else if rules[node].followers is some(list) {
      for mode in list { edges.add(mode) }
    } else {
      edges.add(count)
    }
  })

  // If the first mode leads to all the others, and they all lead back, each leads to every other.
  if changes.reached([0])[..count].find(false) is some(to) { return (0, to) }
  (try changes.reversed().reached([0])[..count].find(false), 0)
}
