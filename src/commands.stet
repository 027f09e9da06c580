// The flights that are running, each with its command's process and what that has printed.
// A command gets its input, and --timeout is enforced, only during `wait` or `attend`.
import children
import exec
import tasks
import ./calculation
import ./ledger { Job }

// How long a command has to clean up, between SIGTERM and SIGKILL.
const grace = 2s

// How often the commands are attended to while this program is busy.
const attention_interval = 1ms

pub data Attempt { job: Job, began: MonotonicTime, output: List<u8> = [] }

pub unique type Commands {
  // A flight stays here after its command has ended, until it's removed.
  pub readonly running: Map<Text, Attempt> = Map(),
  children: children.Children<Text>,
  ended: List<(Text, exec.RunResult)> = [],
  attended_at: MonotonicTime,
}

pub fn Commands.new() -> Commands {
  Commands { children: children.Children<Text>.new(0), attended_at: Clock.monotonic() }
}

// Takes over the job's process, which has just been started, and sends it its input.
pub fn Commands.add(
  edit self,
  job: Job,
  take started: exec.StartResult,
  input: Str,
  timeout: Duration,
) {
  claim @running.get(job.flight) is some(attempt)
    and attempt.job == job
    and attempt.output.is_empty()

  if not @children.add(job.flight, started, timeout, exec.StopOptions { grace }) {
    panic("a flight that's running isn't queued")
  }

  // If the command has gone or didn't start, its `exited` event says so.
  _ = @children.send(job.flight, input)
  @children.close(job.flight)
  @running[job.flight] = Attempt { job, began: Clock.monotonic() }
}

// Waits for news, unless a flight has ended already, and collects what the commands have printed.
pub fn Commands.wait(edit self) {
  tasks.limit_waits(if @ended.is_empty() { forever } else { 0s }, () => @children.wait())
  @attended_at = Clock.monotonic()
  while @children.next() is some(event) {
    match take event {
      :output(flight, bytes) => {
        edit output = @running[flight].output
        if output.size <= calculation.max_output_bytes { output.extend(bytes) }
      }
      :exited(flight, ended) => @ended.push((flight, ended))
      :error(_, _) | :writable(_) => {}
    }
  }
}

// Work that may take long has to call this as it goes. A command would otherwise wait for its
// input, with its --timeout running, and one that overran and then ended wouldn't be noticed.
pub fn Commands.attend(edit self) {
  if Clock.monotonic() - @attended_at >= attention_interval { tasks.limit_waits(0s, () => @wait()) }
}

// Returns the flights whose commands have ended since the last call, and how.
pub fn Commands.take_ended(edit self) -> List<(Text, exec.RunResult)> { replace(edit @ended, []) }

// The flight's command has to have ended.
pub fn Commands.remove(edit self, flight: Str) { @running.swap_remove(flight) }

pub fn Commands.stop_all(edit self) { @children.stop_all() }
