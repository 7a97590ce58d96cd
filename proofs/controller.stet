// Terms and lemmas for the proofs of controller.stet.

part of controller

// Whether the names and versions that `before` had are still there, with the same ids.
spec fn Controller.extends(self, before: Controller) -> Bool {
  @percent == before.percent
    and identical(@scale, before.scale)
    and @outputs == before.outputs
    and identical(@output_ids, before.output_ids)
    and before.task_names.is_prefix_of(@task_names)
    and before.versions.is_prefix_of(@versions)
}

spec fn Controller.has_no_limits(self) -> Bool {
  every rules in @rules { rules.limit is none }
}

spec fn has_timing(task: Task) -> Bool { 0s < task.cost <= task.period }

spec fn has_no_repeats(names: [Text]) -> Bool {
  every j in 0..names.size {
    every i in 0..j { names[i] != names[j] }
  }
}

spec fn Controller.is_well_formed(self, task: Task) -> Bool {
  has_timing(task)
    and has_no_repeats(task.outputs)
    and every name in task.outputs { @output_ids.has(name) }
}

// Whether no task or version has two ids.
spec fn is_numbered_once(task_names: [Text], versions: [Frozen<Version>]) -> Bool {
  opaque
  has_no_repeats(task_names)
    and (every version in versions { version.outputs.strictly_sorted((x, y) => x < y) })
    and every j in 0..versions.size {
      every i in 0..j {
        (a, b) = (versions[i], versions[j])
        a.task != b.task or a.period != b.period or a.cost != b.cost or a.outputs != b.outputs
      }
    }
}

spec fn Known.matches(self, plant: Controller) -> Bool {
  (every task, name in plant.task_names { @tasks.get(name) == task })
    and (every id, version in plant.versions {
      @versions.get((version.task, version.period, version.cost, version.outputs)) == id
    })
    and (every name, task in @tasks { plant.task_names.get(task) == name })
    and every key, id in @versions {
      plant.versions.get(id) is some(version)
        and (version.task, version.period, version.cost, version.outputs) == key
    }
}

spec fn Controller.load_for(self, task: Task) -> Int {
  if has_timing(task) {
    (@scale.units * task.cost.micros()).ceil_div(task.period.micros())
  } else {
    0
  }
}

// Whether the tasks can run together, as far as their declarations say.
spec fn Controller.accepts(self, tasks: [Task]) -> Bool {
  (every task in tasks { @is_well_formed(task) })
    and (every j in 0..tasks.size {
      every i in 0..j {
        tasks[i].name != tasks[j].name
          and every name in tasks[i].outputs { not tasks[j].outputs.has(name) }
      }
    })
    and tasks.sum(task => @load_for(task)) <= @capacity
}
