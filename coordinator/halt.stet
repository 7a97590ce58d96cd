// Ends every task at once, after a fault.

part of coordinator

// After a fault nobody's commands can be trusted, so this doesn't wait for cycles to end. It
// writes every output, since a cancel may have cut an earlier write short.
internal fn Coordinator.halt(edit self, write: fn(Duration, Str, Int)) {
  claim @is_safe() and @publisher.has_sent(@running.outputs)
  claim @halted_count() == (old self).halted_count() + 1
  claim @last?.id == old @last?.id and @has_no_completion_due()

  // The timelines come in the order of their numbers. A transition that's under way is older than
  // the queue, and the halt's own, which it needs only if there's no such transition, is newer.
  was_changing = @is_changing()
  @end_transition(:halted)
  @drop_queue()
  if not was_changing {
    @last_number += 1
    change = Change { number: @last_number, target: none, at: @now }
    @add_timeline(change, @empty_transition(), :halted)
  }

  @end_stay()
  @running = Ledger(@plant.value)
  @publisher = Publisher(@plant.outputs.size)
  @serving = at_rest
  @time_up_at = none
  @cycle_ends.clear()
  @entries.clear()
  as_cleanup(() => @publish(write))
}
