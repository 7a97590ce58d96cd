// Tells the caller what changed over a whole instant. An output that passes straight from one task
// to another therefore never dips to its safe value on the way.
import ./controller { Controller, OutputId }
import ./ledger { Ledger, OutputState }

// `written` has the last value that each output was sent. If an output was last touched because a
// step set it, `set_at` has that place in `touched`.
pub type Publisher { written: List<Int?>, touched: List<OutputId>, set_at: List<Size?> }
  claim @set_at.size == @written.size
  // Only sending a value makes it count as written.
  claim every method except [publish] { @written == old @written }

// Whether each output was last sent its value, or else the next `publish` will look at it.
pub spec fn Publisher.follows(self, outputs: [OutputState]) -> Bool {
  @written.size == outputs.size
    and every id, output in outputs { @written[id] == output.value or @is_due(id, 0) }
}

// Whether a place in `touched`, from `start` on, is one at which the output may be written.
spec fn Publisher.is_due(self, id: Int, start: Int) -> Bool {
  any at in start..@touched.size { @touched[at] == id and (@set_at[id] else at) == at }
}

// Whether each output was last sent its value.
pub spec fn Publisher.has_sent(self, outputs: [OutputState]) -> Bool {
  @written.size == outputs.size and every id, output in outputs { @written[id] == output.value }
}

// Nothing is known of the outputs at first, so the first `publish` writes them all.
pub fn Publisher.new(outputs: Size) -> Publisher {
  claim every value in result.written { value is none }

  Publisher {
    written: List<Int?>.filled(outputs, none),
    touched: List.filled_by(outputs, id => OutputId(id)),
    set_at: List<Size?>.filled(outputs, none),
  }
}

// Notes that these outputs' owner has retired.
pub fn Publisher.note_freed(edit self, outputs: [OutputId]) {
  for id in outputs {
    @set_at[id] = none
    @touched.push(id)
  }
}

// Notes that a step has set this output.
pub fn Publisher.note_set(edit self, id: OutputId) {
  @set_at[id] = @touched.size
  @touched.push(id)
}

// The groups that an instant's writes are made in, from first to last. What goes safe comes before
// what's driven, so that an old valve closes before a new one opens.
type Group = unowned | left_unset | set_by_step

fn group_of(output: OutputState, set_at: Size?) -> Group {
  if output.owner is none { :unowned } else if set_at is none { :left_unset } else { :set_by_step }
}

// Within a group, outputs come in the order that they were touched. One that was set twice takes
// the place of its last setting.
pub fn Publisher.publish<E>(
  edit self,
  plant: Controller,
  running: Ledger,
  write: fn(Str, Int) fails E,
) fails E {
  proved require @follows(running.outputs) and running.outputs.size == plant.outputs.size
  claim @follows(running.outputs)
  claim if succeeds { @has_sent(running.outputs) }

  // Only the ledger's values are sent, and nothing counts as written unless it was sent.
  claim before send(name, value, _) {
    plant.output_ids.get(name) is some(id) and running.outputs[id].value == value
  }

  claim @records_only_sends(old self, plant, running)

  for pass, group in Group.all {
    invariant @follows(running.outputs) and @touched == old @touched
    invariant @records_only_sends(old self, plant, running)
    invariant every id, output in running.outputs {
      @written[id] == output.value or Int(group_of(output, @set_at[id])) >= pass
    }

    for at, id in @touched {
      invariant @follows(running.outputs) and @touched == old @touched
      invariant @records_only_sends(old self, plant, running)
      invariant every other, state in running.outputs {
        @written[other] == state.value
          or Int(group_of(state, @set_at[other])) > pass
          or (Int(group_of(state, @set_at[other])) == pass and @is_due(other, at))
      }

      (output, set_at) = (running.outputs[id], @set_at[id])
      is_its_turn = group_of(output, set_at) == group and (set_at else at) == at
      if is_its_turn and @written[id] != output.value {
        send(plant.outputs[id].name, output.value, write)
        @written[id] = output.value
      }
    }
  }

  @touched.clear()
}

spec fn Publisher.records_only_sends(
  self,
  before: Publisher,
  plant: Controller,
  running: Ledger,
) -> Bool {
  every id, output in running.outputs {
    @written.get(id) == before.written.get(id) or any send(name, value, _) returned _ {
      plant.outputs.get(id)?.name == name and value == output.value
    }
  }
}

// A claim can't name the calls of a closure, so this is the only call of `write`.
fn send<E>(output: Str, value: Int, write: fn(Str, Int) fails E) fails E { write(output, value) }
