// The simulated machine on which tests run the real main: its files, its clock and the report.
// The scripts in test/ have the tests with real processes.
import csv
import server/scenarios { checkpoint, main_host, read_file, write_file }
import ./journal { Journal }
import ./ledger { Ledger }
import ./main
import ./samples { day }

// Installs `calculator` as the command ./calc, with no changes in demand, and runs the scene.
pub fn with_machine(calculator: concurrent fn() -> u8, scene: fn()) {
  with_program(main.main, calculator, scene)
}

// The same, for a test that wraps main.
pub fn with_program(
  program: concurrent fn() -> u8,
  calculator: concurrent fn() -> u8,
  scene: fn(),
) {
  scenarios.run(program, autostart: false, other_programs: _ => calculator(), () => {
    write_file("calc", "version 1")
    main_host().run_function(() => samples.make_executable("calc") catch e { panic("{e}") })
    set_demand("")
    scene()
  })
}

// A calculator finds its flight and its run with these.
pub fn own_flight() -> Text { "{Env.get("FARES_FLIGHT") else ""}" }
pub fn own_run() -> Text { "{Env.get("FARES_RUN") else ""}" }

pub fn set_itineraries(rows: Str) { write_file("trips", "itinerary,flights,revenue\n{rows}\n") }
pub fn set_demand(rows: Str) { write_file("demand", "itinerary,change\n{rows}") }

pub fn now() -> Moment { Moment.from_ms(checkpoint().at) }

// Sets the clock to this long before 06:00 on the day, which is the usual deadline.
pub fn go_to(number: Int, time_left: Duration = 1h) {
  scenarios.move_clock(day(number).start_of_day() + 6h - time_left - now())
}

// Returns the command line for the day's run, with a deadline at `until`.
pub fn command(number: Int = 1, until: Str = "06:00:00", options: Str = "") -> Text {
  deadline = "{day(number)}T{until}Z"
  "--itineraries trips --demand demand --folder state --deadline {deadline} {options} ./calc"
}

pub data Row is csv.Csv {
  flight: Text,
  group: Text,
  fare: Text,
  run: Text,
  status: Text,
  reason: Text,
}

// It's empty if no report has been written.
pub fn report() -> List<Row> {
  csv.decode<Row>(read_file("state/fares.csv") else return [], ',') catch e { panic("{e}") }
}

pub fn row_of(flight: Str) -> Row {
  report().first_where(row => row.flight == flight) else panic("it has a row")
}

pub fn reason_for(flight: Str) -> Text { row_of(flight).reason }

// Each flight's status and the whole part of its fare, as in "A:fresh:01".
pub fn morning() -> Text {
  report().map(row => "{row.flight}:{row.status}:{row.fare.cut('.').0}").join(" ")
}

pub fn saved_ledger() -> Ledger {
  main_host().run_function(() => Journal.open("state").ledger catch e { panic("{e}") })
}
