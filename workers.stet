// The threads that run the tasks' steps, and the mailboxes through which they get their releases.
import cores
import tasks { Notify }
import ./controller { Controller, TaskId }
import ./cycle { Cycle, Effects, Release, perform }

// The threads are numbered from 0, and each has its own `bells`.
pub type Workers { plant: read Controller, bells: List<Bells> }

// If there are more tasks than the runtime has threads, some share one. There's one even if there
// are no tasks, since a port can't be provided by an empty list.
pub fn Workers.new(plant: Controller) -> Workers {
  count = plant.task_names.size.clamp(1, cores.most_threads)
  bells = List.filled_by(count, _ => Bells { posted: Notify.new(), finished: Notify.new() })
  Workers { plant, bells }
}

pub fn Workers.count(self) -> Size { @bells.size }

// These have to provide `Mailboxes` for as long as the threads run.
pub fn Workers.new_mailboxes(self) -> List<Mailbox> { @bells.map(_ => Mailbox {}) }

// Starts all of the releases, and then gathers their effects in the same order.
pub fn Workers.dispatch(self, releases: [Release], edit effects: Effects) {
  for release in releases { @post(@thread_of(release), :run(release)) }
  for release in releases {
    thread = @thread_of(release)
    :ok(done) = @bells[thread].finished.wait_for_item(() => Mailboxes.take_effects(thread)) else {
      fail tasks.cancel_reason() else panic("only a cancel ends this wait")
    }

    effects.writes.extend(done.writes)
    effects.requests.extend(done.requests)
  }
}

// Has each thread return from `serve`.
pub fn Workers.dismiss(self) {
  for thread in 0..@count() { @post(thread, :quit) }
}

// Runs one thread's releases, until it's dismissed or canceled.
pub fn Workers.serve<S: Owned, E>(
  self,
  thread: Size,
  new_state: fn(Str) -> S,
  step: fn(edit S, edit Cycle) fails E,
) fails E {
  bells = @bells[thread]
  var states = Map<TaskId, S>()
  while bells.posted.wait_for_item(() => Mailboxes.take_message(thread)) is :ok(:run(release)) {
    task = @plant.versions[release.version].task
    edit state = states.get_or_insert_by(task, () => new_state(@plant.task_names[task]))
    var effects = Effects {}
    perform(@plant, release, edit effects, (edit current) => step(edit state, edit current))
    Mailboxes.put_effects(thread, effects)
    bells.finished.wake_all()
  }
}

fn Workers.thread_of(self, release: Release) -> Size {
  @plant.versions[release.version].task % @count()
}

fn Workers.post(self, thread: Size, message: Message) {
  Mailboxes.put_message(thread, message)
  @bells[thread].posted.wake_all()
}

pub type Message = run(Release) | quit

// These are rung outside the mailbox's lock, so that a woken thread doesn't find it held.
type Bells { posted: Notify, finished: Notify }

// Each thread has its own mailbox and lock, which an operation's first argument picks.
pub locked port Mailboxes = Mailbox { put_message, take_message, put_effects, take_effects }

pub type Mailbox { messages: Deque<Message> = Deque(), done: Deque<Effects> = Deque() }

fn Mailbox.put_message(edit self, _thread: Int, message: Message) { @messages.push_back(message) }
fn Mailbox.take_message(edit self, _thread: Int) -> Message? { @messages.pop_front() }
fn Mailbox.put_effects(edit self, _thread: Int, take effects: Effects) { @done.push_back(effects) }
fn Mailbox.take_effects(edit self, _thread: Int) -> Effects? { @done.pop_front() }
