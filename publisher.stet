// Tells the caller what changed over a whole instant. An output that passes straight from one task
// to another therefore never dips to its safe value on the way.
import ./controller { Controller, OutputId }
import ./ledger { Ledger }

pub type Publisher { written: List<Int?>, touched: List<OutputId> }

// Nothing is known of the outputs at first, so the first `publish` writes them all.
pub fn Publisher.new(outputs: Size) -> Publisher {
  Publisher {
    written: List<Int?>.filled(outputs, none),
    touched: List.filled_by(outputs, id => OutputId(id)),
  }
}

pub fn Publisher.touch(edit self, output: OutputId) { @touched.push(output) }

// Outputs that were left without an owner come first, so that an old valve closes before a new one
// opens.
pub fn Publisher.publish<E>(
  edit self,
  plant: Controller,
  running: Ledger,
  write: fn(Str, Int) fails E,
) fails E {
  for is_owned in [false, true] {
    for id in @touched {
      output = running.outputs[id]
      if (output.owner is not none) == is_owned and @written[id] != output.value {
        write(plant.outputs[id].name, output.value)
        @written[id] = output.value
      }
    }
  }

  @touched.clear()
}
