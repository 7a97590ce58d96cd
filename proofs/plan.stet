// Terms and lemmas for the proofs of plan.stet.

part of plan

// The load that has been given back by time `at`.
spec fn freed_by(exits: [Exit], at: Duration) -> Int {
  exits.sum(exit => if exit.at <= at { exit.load } else { 0 })
}

// Whether `entry` is one of `waiting`, and starts no sooner than it's ready.
spec fn is_delayed(entry: Entry, waiting: [Entry]) -> Bool {
  any one in waiting {
    one.version == entry.version
      and one.load == entry.load
      and one.waits_for == entry.waits_for
      and one.ready_at <= entry.at
  }
}

// Each waiting entry before `next` is either started or ready.
spec fn is_sorted_out(
  waiting: [Entry],
  next: Int,
  ready: [Entry],
  started: [Entry],
  at: Duration,
) -> Bool {
  0 <= next <= waiting.size
    and started.size + ready.size == next
    and (every id: VersionId {
      started.count(entry => entry.version == id) + ready.count(entry => entry.version == id)
        == waiting[..next].count(entry => entry.version == id)
    })
    and started.sum(entry => entry.load) + ready.sum(entry => entry.load)
      == waiting[..next].sum(entry => entry.load)
    and (every entry in ready { waiting.has(entry) and entry.ready_at <= at })
    and every entry in started { is_delayed(entry, waiting) }
}

spec fn stays_in_budget(started: [Entry], exits: [Exit], spare_now: Int) -> Bool {
  every i in 0..started.size {
    started[..i + 1].sum(entry => entry.load) <= spare_now + freed_by(exits, started[i].at)
  }
}

spec fn is_spare(
  spare: Int,
  spare_now: Int,
  exits: [Exit],
  next: Int,
  started: [Entry],
  at: Duration,
) -> Bool {
  0 <= next <= exits.size
    and spare >= 0
    and (every exit in exits[..next] { exit.at <= at })
    and spare == spare_now + exits[..next].sum(exit => exit.load) - started.sum(entry => entry.load)
}

proof fn passed_exits_are_freed(exits: [Exit], next: Int, at: Duration) {
  require 0 <= next <= exits.size, every exit in exits[..next] { exit.at <= at }
  claim exits[..next].sum(exit => exit.load) <= freed_by(exits, at)
}

spec fn is_exit_time(at: Duration, now: Duration, exits: [Exit]) -> Bool {
  at <= now or any exit in exits { at <= exit.at }
}

spec fn kept_load(slot: Run?, target: Lineup) -> Int {
  if is_leaving(slot, target) { 0 } else { ledger.load_of(slot) }
}

spec fn load_among(slot: Run?, ids: [VersionId]) -> Int {
  if slot is some(run) and ids.has(run.version.id) { run.version.load } else { 0 }
}

// A version can only be running in its own task's slot.
proof fn one_more_version(plant: Controller, running: Ledger, ids: [VersionId], id: VersionId) {
  require running.is_for(plant), id < plant.versions.size, not ids.has(id)

  spec version = plant.versions[id]
  spec is_running = running.runs[version.task] is some(run) and run.version.id == id
  claim running.runs.sum(slot => load_among(slot, ids + [id]))
    == running.runs.sum(slot => load_among(slot, ids)) + if is_running { version.load } else { 0 }
}
