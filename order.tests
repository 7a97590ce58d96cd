import random

// Every route with just this many changes, with those through the earliest modes first.
fn walks(order: Order, count: Size, from: ModeId, changes: Size) -> List<List<ModeId>> {
  if changes == 0 { return [[]] }
  var found = List<List<ModeId>>()
  for next in 0..count {
    if order.lists.get(from) is some(list) and not list.has(next) { continue }
    for rest in walks(order, count, next, changes - 1) { found.push([ModeId(next)] + rest) }
  }

  found
}

fn best_walk(order: Order, count: Size, from: ModeId, to: ModeId) -> List<ModeId>? {
  for changes in 0..count {
    for walk in walks(order, count, from, changes) {
      if (walk.last() else from) == to { return walk }
    }
  }

  none
}

test "routes and gaps are those found by trying every walk" (seed: u32) {
  var rng = random.new(seed)
  for _ in 0..20 {
    count = 1 + rng.below(7)
    modes = List.filled_by(count, mode => ModeId(mode))
    var order = Order {}
    for mode in modes {
      if rng.below(8) > 0 { order.lists[mode] = modes.filter(_ => rng.below(count) < 2) }
    }

    if order.find_gap(count) is some((from, to)) {
      expect best_walk(order, count, from, to) is none
    } else {
      for from in modes {
        for to in modes {
          expect best_walk(order, count, from, to) == order.route(from, to)
        }
      }
    }
  }
}

test "a tie is settled by the first step that differs, and not by the last" {
  // Both 1, 4, 5 and 2, 3, 5 take three changes.
  order = Order { lists: Map.of_pairs([(0, [1, 2]), (1, [4]), (2, [3]), (3, [5]), (4, [5])]) }
  expect order.route(0, 5) == [1, 4, 5]
}
