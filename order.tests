import random

// Every route with just this many changes, with those through the earliest modes first.
fn walks(rules: [Rules], from: ModeId, changes: Size) -> List<List<ModeId>> {
  if changes == 0 { return [[]] }
  var found = List<List<ModeId>>()
  for next in 0..rules.size {
    if rules[from].followers is some(list) and not list.has(next) { continue }
    for rest in walks(rules, next, changes - 1) { found.push([ModeId(next)] + rest) }
  }

  found
}

fn best_walk(rules: [Rules], from: ModeId, to: ModeId) -> List<ModeId>? {
  for changes in 0..rules.size {
    for walk in walks(rules, from, changes) {
      if (walk.last() else from) == to { return walk }
    }
  }

  none
}

test "routes and gaps are those found by trying every walk" (seed: u32) {
  var rng = random.new(seed)
  for _ in 0..20 {
    count = 1 + rng.below(7)
    modes = List.filled_by(count, mode => ModeId(mode))
    var rules = List.filled(count, Rules {})
    for mode in modes {
      if rng.below(8) > 0 {
        rules[mode].followers = modes.filter(_ => rng.below(count) < 2)
      }
    }

    if find_gap(rules) is some((from, to)) {
      expect best_walk(rules, from, to) is none
    } else {
      for from in modes {
        for to in modes { expect best_walk(rules, from, to) == route(rules, from, to) }
      }
    }
  }
}

test "a tie is settled by the first step that differs, and not by the last" {
  // Both 1, 4, 5 and 2, 3, 5 take three changes.
  lists: List<List<ModeId>> = [[1, 2], [4], [3], [5], [5]]
  rules = lists.map(list => Rules { followers: list }) + [Rules {}]
  expect route(rules, 0, 5) == [1, 4, 5]
}
