// An airline on the simulated machine, whose calculation behaves as each test tells it to. A file
// that uses it needs `with Attempts = History {}, Behaviors = Script {}`.
import io
import sockets
import tasks
import server/scenarios { CommandResult, run_command, start_command }
import ./history { Attempts, Given, begin_attempt }
import ./machine { command, go_to, own_flight, own_run, set_itineraries, with_machine }

pub type Crashes = not_at_all | next_time | every_time

pub data Behavior {
  time: Duration = 10s,
  crashes: Crashes = :not_at_all,  // A crash is exit code 7, once its time is up.
  traps_term: Bool = false,        // It then exits with 0, and prints nothing.
}

pub data Script { by_flight: Map<Text, Behavior> = Map() }

pub fn Script.get(self, flight: Str) -> Behavior { @by_flight.get(flight) else Behavior {} }
pub fn Script.set(edit self, flight: Str, behavior: Behavior) { @by_flight[flight] = behavior }

pub shared port Behaviors = Script { get, set }

// These take flights such as "A B".
pub fn set_time(flights: Str, time: Duration) {
  for flight in flights.words() {
    Behaviors.set(flight, Behavior { ..Behaviors.get(flight), time })
  }
}

pub fn set_crashes(flights: Str, crashes: Crashes) {
  for flight in flights.words() {
    Behaviors.set(flight, Behavior { ..Behaviors.get(flight), crashes })
  }
}

pub fn trap_term(flight: Str) {
  Behaviors.set(flight, Behavior { ..Behaviors.get(flight), traps_term: true })
}

// The fare is the run's day of the month, and then the number of bytes that it was sent.
fn calculator() -> u8 {
  flight = own_flight()
  _ = begin_attempt(Given { flight, run: own_run() })
  behavior = Behaviors.get(flight)
  if behavior.crashes is :next_time { set_crashes(flight, :not_at_all) }

  input = io.read_stdin() catch _ { return 9 }
  (_, signal) = sockets.until_signal(if behavior.traps_term { [:term] } else { [] }, 1s, () => {
    tasks.sleep(behavior.time)
  })

  if signal is not none { return 0 }
  if behavior.crashes is not :not_at_all { return 7 }
  Console.print("{own_run().last_bytes(2)}.{input.size}")
  0
}

// `rows` are the itineraries. The clock starts at 05:00 on 1 January 2027.
pub fn with_airline(rows: Str, scene: fn()) {
  with_machine(calculator, () => {
    set_itineraries(rows)
    go_to(1)
    scene()
  })
}

// Runs the program from 05:00 on that day of January.
pub fn night(day: Int = 1, until: Str = "06:00:00", options: Str = "") -> CommandResult {
  go_to(day)
  run_command(command(day, until, options))
}

// Starts the first night's run, and cuts the power after this long.
pub fn cut_power_after(time: Duration, options: Str = "") {
  _ = start_command(command(options: options))
  scenarios.wait(time)
  scenarios.power_loss()
}

// Every flight that has been started so far, in order.
pub fn started() -> Text {
  Attempts.list().map(attempt => attempt.given.flight).join(" ")
}

// The same, with the whole seconds since the first start, as in "A@0 B@10".
pub fn timeline() -> Text {
  all = Attempts.list()
  all.map(attempt => "{attempt.given.flight}@{(attempt.began - all[0].began).seconds()}").join(" ")
}

// Returns that many flights, such as "H0 H1 H2".
pub fn numbered(prefix: Str, count: Size) -> Text {
  List.filled_by(count, i => Text("{prefix}{i}")).join(" ")
}
