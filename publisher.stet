// Tells the caller what changed over a whole instant. An output that passes straight from one task
// to another therefore never dips to its safe value on the way.
import ./controller { Controller, OutputId }
import ./ledger { Ledger, OutputState }

// `written` has the last value that each output was sent.
pub type Publisher { written: List<Int?>, touched: List<OutputId> }
  // Only sending a value makes it count as written.
  claim every method except [publish] { @written == old @written }

// Whether each output was last sent its value, or else the next `publish` will look at it.
pub spec fn Publisher.follows(self, outputs: [OutputState]) -> Bool {
  @written.size == outputs.size
    and every id, output in outputs { @written[id] == output.value or @touched.has(id) }
}

// Whether each output was last sent its value.
pub spec fn Publisher.has_sent(self, outputs: [OutputState]) -> Bool {
  @written.size == outputs.size and every id, output in outputs { @written[id] == output.value }
}

// Nothing is known of the outputs at first, so the first `publish` writes them all.
pub fn Publisher.new(outputs: Size) -> Publisher {
  claim every value in result.written { value is none }

  Publisher {
    written: List<Int?>.filled(outputs, none),
    touched: List.filled_by(outputs, id => OutputId(id)),
  }
}

pub fn Publisher.touch(edit self, outputs: [OutputId]) { @touched.extend(outputs) }

// Outputs that were left without an owner come first, so that an old valve closes before a new one
// opens.
pub fn Publisher.publish<E>(
  edit self,
  plant: Controller,
  running: Ledger,
  write: fn(Str, Int) fails E,
) fails E {
  proved require @follows(running.outputs) and running.outputs.size == plant.outputs.size
  claim @follows(running.outputs)
  claim if succeeds { @has_sent(running.outputs) }

  // Only the ledger's values are sent, and nothing counts as written unless it was sent.
  claim before send(name, value, _) {
    plant.output_ids.get(name) is some(id) and running.outputs[id].value == value
  }

  claim @records_only_sends(old self, plant, running)

  for pass, is_owned in [false, true] {
    invariant @follows(running.outputs) and @touched == old @touched
    invariant @records_only_sends(old self, plant, running)
    invariant every id, output in running.outputs {
      @written[id] == output.value or Int(output.owner is not none) >= pass
    }

    for done, id in @touched {
      invariant @follows(running.outputs) and @touched == old @touched
      invariant @records_only_sends(old self, plant, running)
      invariant every other, state in running.outputs {
        @written[other] == state.value
          or Int(state.owner is not none) > pass
          or (Int(state.owner is not none) == pass and not @touched[..done].has(other))
      }

      output = running.outputs[id]
      if (output.owner is not none) == is_owned and @written[id] != output.value {
        send(plant.outputs[id].name, output.value, write)
        @written[id] = output.value
      }
    }
  }

  @touched.clear()
}

spec fn Publisher.records_only_sends(
  self,
  before: Publisher,
  plant: Controller,
  running: Ledger,
) -> Bool {
  every id, output in running.outputs {
    @written.get(id) == before.written.get(id) or any send(name, value, _) returned _ {
      plant.outputs.get(id)?.name == name and value == output.value
    }
  }
}

// A claim can't name the calls of a closure, so this is the only call of `write`.
fn send<E>(output: Str, value: Int, write: fn(Str, Int) fails E) fails E { write(output, value) }
