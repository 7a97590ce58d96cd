// A mode's rules, which say when it's left and where it leads.
//
// To add a rule, give `Mode` and `Rules` a field, fill it in `number_rules`, and say in
// `keeps_rules` that it's kept as declared. The coordinator reads it from `Controller.rules`.

part of controller

// What a mode declares besides its tasks, with ids in place of names.
pub data Rules {
  followers: List<ModeId>? = none,  // These are in the order that the modes were declared.
  least_stay: Duration = 0s,
  limit: Limit? = none,
}

pub data Limit { time: Duration, then: ModeId }

// A rule may name a mode that's declared later, so this comes once they all have their ids. The
// order of the passes decides which of several faults is named.
fn Controller.number_rules(self, modes: [Mode]) -> List<Rules> fails Invalid {
  proved require modes.size == @modes.size and every mode in modes { mode.least_stay >= 0s }
  claim if succeeds {
    result.size == modes.size
      and (every id, rules in result {
        rules.is_valid(id, modes.size) and @keeps_rules(rules, modes[id])
      })
      and fits_stays(result, @modes, @versions)
  }

  // A negative stay is refused earlier, by `check_mode`, so that it's named before a task's fault.
  var rules =
    modes.map(mode => Rules { followers: @number_followers(mode), least_stay: mode.least_stay })
  if order.find_gap(rules) is some((from, to)) {
    fail :unreachable(modes[to].name, modes[from].name)
  }

  for id, mode in modes { rules[id].limit = @number_limit(id, mode) }
  @check_stays_fit(rules)
  rules
}

fn Controller.number_followers(self, mode: Mode) -> List<ModeId>? fails Invalid {
  claim if succeeds { @keeps_list(result, mode) }

  names = try mode.followed_by
  var followers = List<ModeId>()
  for name in names {
    followers.push(@mode_ids.get(name) else fail :unknown_follower(mode.name, name))
  }

  followers.sort()
  followers
}

fn Controller.number_limit(self, id: ModeId, mode: Mode) -> Limit? fails Invalid {
  claim if succeeds {
    @keeps_limit(result, mode) and if result is some(kept) { kept.time > 0s and kept.then != id }
  }

  limit = try mode.time_limit
  if limit.time <= 0s { fail :bad_time_limit(mode.name) }
  then = @mode_ids.get(limit.then) else fail :limit_to_unknown(mode.name, limit.then)
  if then == id { fail :limit_to_itself(mode.name) }
  Limit { time: limit.time, then }
}

// A limit counts from when the transition into its mode begins, but a stay from when it completes,
// which may take a whole period of any task that the mode doesn't share.
fn Controller.check_stays_fit(self, rules: [Rules]) fails Invalid {
  require rules.size == @modes.size
  claim if succeeds { fits_stays(rules, @modes, @versions) }

  if rules.all(one => one.limit is none) { return }

  // Each search of these passes only the mode's own tasks. Ties keep their declared order.
  slowest_first = @versions.sorted_by(version => -version.period)
  for id, lineup in @modes {
    invariant fits_stays(rules, @modes[..id], @versions)

    limit = rules[id].limit else continue
    if rules[id].least_stay == 0s { continue }
    slowest = slowest_first.first_where(version => not lineup.members.has(version.id))
    least = rules[id].least_stay + (slowest?.period else 0s)
    if limit.time < least {
      fail :limit_too_short(lineup.name, slowest.map(version => @task_names[version.task]), least)
    }
  }
}

// Whether these could be the rules of mode `id`, in a controller with `count` modes.
internal spec fn Rules.is_valid(self, id: Int, count: Int) -> Bool {
  (if @followers is some(list) {
    every mode in list { mode < count }
  })
    and @least_stay >= 0s
    and if @limit is some(limit) { limit.time > 0s and limit.then < count and limit.then != id }
}

// Whether these are the rules that the mode declares.
spec fn Controller.keeps_rules(self, rules: Rules, mode: Mode) -> Bool {
  @keeps_list(rules.followers, mode)
    and rules.least_stay == mode.least_stay
    and @keeps_limit(rules.limit, mode)
}

// Whether `list` has only modes that this one lists, and is none only if it has no list.
spec fn Controller.keeps_list(self, list: List<ModeId>?, mode: Mode) -> Bool {
  if list is some(ids) {
    mode.followed_by is some(names)
      and every id in ids { id < @modes.size and names.has(@modes[id].name) }
  } else {
    mode.followed_by is none
  }
}

// Whether `limit` is the one that this mode declares, and is none only if it declares none.
spec fn Controller.keeps_limit(self, limit: Limit?, mode: Mode) -> Bool {
  if limit is some(kept) {
    mode.time_limit is some(declared)
      and kept.time == declared.time
      and kept.then < @modes.size
      and @modes[kept.then].name == declared.then
  } else {
    mode.time_limit is none
  }
}

// Whether each limit covers its mode's stay, even after a period of a task that the mode lacks.
internal spec fn fits_stays(rules: [Rules], modes: [Lineup], versions: [Frozen<Version>]) -> Bool {
  every id, lineup in modes {
    if rules.get(id) is some(own) and own.limit is some(limit) and own.least_stay > 0s {
      own.least_stay <= limit.time and every version in versions {
        lineup.members.has(version.id) or own.least_stay + version.period <= limit.time
      }
    }
  }
}

internal spec fn Controller.has_no_lists_or_stays(self) -> Bool {
  every rules in @rules { rules.followers is none and rules.least_stay == 0s }
}
