// Keeps what comes out of a run on threads. A test file provides it by `with Seen = Record {}`.
import ./timeline { Timeline }

pub data Record { writes: List<(Duration, Text, Int)> = [], timelines: List<Timeline> = [] }

pub locked port Seen = Record { write, report, written, last_values, reported, all }

pub fn Record.write(edit self, at: Duration, output: Str, value: Int) {
  @writes.push((at, output, value))
}

pub fn Record.report(edit self, ended: Timeline) { @timelines.push(ended) }

fn Record.written(self) -> List<Text> {
  @writes.map(((at, output, value)) => "{at} {output}={value}")
}

fn Record.last_values(self) -> Map<Text, Int> {
  Map.of(@writes, ((_, output, value)) => (copy output, value))
}

fn Record.reported(self) -> List<Timeline> { @timelines }
fn Record.all(self) -> Record { self }

// A parameter's default can be a function, but not a port's operation.
pub fn note_write(at: Duration, output: Str, value: Int) { Seen.write(at, output, value) }
pub fn note_report(ended: Timeline) { Seen.report(ended) }
