// Says which modes may follow which.
import graph { Graph }
import ./controller { ModeId }

// Only a mode that declared a list has an entry. Each list is in ascending order, which is the
// order that the modes were declared in.
pub data Order { lists: Map<ModeId, List<ModeId>> = Map() }

// Of `count` modes, returns one and then another that can't be reached from it, if there are any.
pub fn Order.find_gap(self, count: Size) -> (ModeId, ModeId)? {
  if @lists.is_empty() { return none }

  // The modes that have no list lead to one extra node, which leads to them all. That saves an edge
  // for every pair of modes.
  changes = Graph.filled_by(count + 1, (edit edges, node) => {
    if node == count {
      for mode in 0..count { edges.add(mode) }
    } else if @lists.get(node) is some(list) {
      for mode in list { edges.add(mode) }
    } else {
      edges.add(count)
    }
  })

  // If the first mode leads to all the others, and they all lead back, each leads to every other.
  if changes.reached([0])[..count].find(false) is some(to) { return (0, to) }
  (try changes.reversed().reached([0])[..count].find(false), 0)
}
