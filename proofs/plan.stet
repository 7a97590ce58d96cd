// Terms and lemmas for the proofs of plan.stet.

part of plan

// The load that has been given back by time `at`.
spec fn freed_by(exits: [Exit], at: Duration) -> Int {
  exits.sum(exit => if exit.at <= at { exit.load } else { 0 })
}

// Whether `entry` is one of `waiting`, and starts no sooner than it's ready.
spec fn is_delayed(entry: Entry, waiting: [Entry]) -> Bool {
  any one in waiting {
    one.version == entry.version and one.load == entry.load and one.ready_at <= entry.at
  }
}

// Each waiting entry before `next` is either started or ready.
spec fn is_sorted_out(
  waiting: [Entry],
  next: Int,
  ready: [Entry],
  started: [Entry],
  at: Duration,
) -> Bool {
  0 <= next <= waiting.size
    and started.size + ready.size == next
    and (every id: VersionId {
      started.count(entry => entry.version == id) + ready.count(entry => entry.version == id)
        == waiting[..next].count(entry => entry.version == id)
    })
    and (every entry in ready { waiting.has(entry) and entry.ready_at <= at })
    and every entry in started { is_delayed(entry, waiting) }
}

spec fn stays_in_budget(started: [Entry], exits: [Exit], spare_now: Int) -> Bool {
  every i in 0..started.size {
    started[..i + 1].sum(entry => entry.load) <= spare_now + freed_by(exits, started[i].at)
  }
}

spec fn is_spare(
  spare: Int,
  spare_now: Int,
  exits: [Exit],
  next: Int,
  started: [Entry],
  at: Duration,
) -> Bool {
  0 <= next <= exits.size
    and (every exit in exits[..next] { exit.at <= at })
    and spare == spare_now + exits[..next].sum(exit => exit.load) - started.sum(entry => entry.load)
}

proof fn passed_exits_are_freed(exits: [Exit], next: Int, at: Duration) {
  require 0 <= next <= exits.size, every exit in exits[..next] { exit.at <= at }
  claim exits[..next].sum(exit => exit.load) <= freed_by(exits, at)
}
