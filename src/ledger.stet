// All that outlasts a crash: tonight's results, and the figures that have been committed. It only
// changes by events, so that replaying them after a restart gives the same ledger.
import bytes { Bytes }
import time

// A run is one night's work, with all of its restarts. It's named by the morning that it's for.
pub type Run = time.Date

// A decimal number, kept exactly as the calculation wrote it.
pub type Fare = Text where is_fare(it)

// A hash of all the inputs of one flight's calculation.
pub type Fingerprint = [u8; 32]

pub data Job { flight: Text, inputs: Fingerprint }
pub data Result { job: Job, fare: Fare }
pub data Figure { run: Run, fare: Fare }

// What has gone wrong with a job in this run.
pub data Trouble {
  job: Job,
  crashes: Int = 0,
  last_crash: Text = "",
  // It was running when the whole program died, so it may have been the cause.
  runs_alone: Bool = false,
}

// Existing journals have the field under this name.
pub Trouble is Bytes { runs_alone as "is_suspect" }

// How long a flight's calculation last took, or how long it had run when it was stopped.
type Timing = took(Duration) | at_least(Duration)

pub type Event =
  | began(Run)  // The program started, or started again.
  | started(Job)
  | calculated(Result, took: Duration)
  | crashed(Job, how: Text)
  | stopped(Job, after: Duration)  // It ended through no fault of its own.
  | committed(List<Result>)        // One event holds a whole group, so a crash can't split it.
  | forgot(flights: List<Text>)
  // The same as a commit, for a group that goes without some of its flights. It's a separate case
  // so that `committed` keeps the form that journals already have, and so that a release from
  // before --withhold-up-to can read a journal until something has been withheld.
  | committed_without(List<Result>, withheld: List<Text>)

pub spec fn Event.committed_results(self) -> [Result] {
  if self is :committed(group) | :committed_without(group, _) { group } else { [] }
}

pub spec fn Event.withheld_flights(self) -> [Text] {
  if self is :committed_without(_, withheld) { withheld } else { [] }
}

// A flight keeps more than its latest figure, because a new itinerary may join it to a flight that
// only has one from an earlier run.
const figures_kept = 7

// A flight that has left the itineraries keeps its figures this long, in case it comes back.
const days_remembered = 30

// If a run begins shortly before the date of some figures, then either its date is wrong or theirs
// is. So they're kept, but a run with their date removes them, or they'd pass for its own. Figures
// that are further ahead aren't doubted, since the machine's clock may have been reset.
const days_doubted_ahead = 7

pub type Ledger {
  pub readonly run: Run? = none,
  pub readonly results: Map<Text, Result> = Map(),
  running: Map<Text, Job> = Map(),
  troubles: Map<Text, Trouble> = Map(),
  figures: Map<Text, List<Figure>> = Map(),
  timings: Map<Text, Timing> = Map(),
  // The dates whose figures go when a run with that date next begins.
  doubted: Set<Run> = Set(),
}

pub Ledger is Bytes

pub fn Ledger.new() -> Ledger { Ledger {} }

fn is_fare(text: Str) -> Bool {
  (whole, fraction) = text.cut('.')
  is_digits(whole) and is_digits(fraction else "0")
}

fn is_digits(text: Str) -> Bool { not text.is_empty() and text.bytes.all(c => c.is_digit()) }

pub spec fn Ledger.holds(self, flight: Str, figure: Figure) -> Bool {
  @figures.get(flight) is some(figures) and figures.has(figure)
}

pub spec fn Ledger.has_figure(self, flight: Str, run: Run) -> Bool {
  @figures.get(flight) is some(figures) and any figure in figures { figure.run == run }
}

spec fn is_in_week_after(run: Run, date: Run) -> Bool { 1 <= time.days_between(run, date) <= 7 }

spec fn Ledger.has_figures_from(self, run: Run) -> Bool {
  any flight: Text { @has_figure(flight, run) }
}

pub spec fn Ledger.covers(self, flights: [Text], run: Run) -> Bool {
  every flight in flights { @has_figure(flight, run) }
}

pub fn Ledger.apply(edit self, event: Event) {
  // No result is carried from one run into another.
  claim if @run != old @run { @results.is_empty() }
  claim @run == if event is :began(run) { run } else { old @run }

  // A result is kept, through any restart of its run, until its flight is calculated again.
  claim if @run == old @run {
    every flight: Text {
      @results.get(flight)
        == if event is :calculated(saved, _) and saved.job.flight == flight {
          saved
        } else {
          (old @results).get(flight)
        }
    }
  }

  // Only a commit makes a figure, from its flight's result, and it's dated with the current run.
  claim every flight: Text, figure: Figure {
    if @holds(flight, figure) and not (old self).holds(flight, figure) {
      @run == figure.run and any saved in event.committed_results() {
        saved.job.flight == flight and saved.fare == figure.fare
      }
    }
  }

  // A commit leaves out none of its flights.
  claim if @run is some(run) {
    every saved in event.committed_results() { @has_figure(saved.job.flight, run) }
  }

  // A flight that's withheld loses this run's figure, and keeps those of all other runs.
  claim every flight in event.withheld_flights(), figure: Figure {
    if every saved in event.committed_results() { saved.job.flight != flight } {
      @holds(flight, figure) == ((old self).holds(flight, figure) and @run != figure.run)
    }
  }

  // No other flight loses a figure, unless it's forgotten or a run begins on a doubted date.
  claim every flight: Text {
    @figures.get(flight) == (old @figures).get(flight)
      or (any saved in event.committed_results() { saved.job.flight == flight })
      or event.withheld_flights().has(flight)
      or (event is :forgot(flights) and flights.has(flight))
      or (event is :began(run) and run != old @run and (old @doubted).has(run))
  }

  // Beginning a run never removes another date's figures.
  claim every flight: Text, figure: Figure {
    if event is :began(run) and figure.run != run and (old self).holds(flight, figure) {
      @holds(flight, figure)
    }
  }

  // If its date is doubted, it removes all of that date's.
  claim if event is :began(run) and run != old @run and (old @doubted).has(run) {
    not @has_figures_from(run)
  }

  // A date's figures are doubted from when a run begins one to seven days before it, until a run
  // with that date does.
  claim every date: Run {
    @doubted.has(date)
      == if event is :began(run) and run != old @run {
        date != run
          and ((old @doubted).has(date)
            or (is_in_week_after(run, date) and (old self).has_figures_from(date)))
      } else {
        (old @doubted).has(date)
      }
  }

  // No commit pushes them out while their date is still ahead.
  claim every flight: Text, figure: Figure {
    if event is :committed(_) | :committed_without(_, _)
        and @run is some(run)
        and run < figure.run {
      if @doubted.has(figure.run) and (old self).holds(flight, figure) { @holds(flight, figure) }
    }
  }

  match event {
    :began(run) => @begin(run)
    :started(job) => @running[job.flight] = job
    :calculated(saved, took) => {
      @running.swap_remove(saved.job.flight)
      @results[saved.job.flight] = saved
      @timings[saved.job.flight] = :took(took)
    }
    :crashed(job, how) => {
      @running.swap_remove(job.flight)
      @count_crash(job, how)
    }
    :stopped(job, after) => {
      @running.swap_remove(job.flight)
      if after > @estimate(job.flight, 0s) { @timings[job.flight] = :at_least(after) }
    }
    :committed(group) => @add_figures(group)
    :committed_without(group, withheld) => {
      @withdraw_figures(withheld)
      @add_figures(group)
    }
    :forgot(flights) => for flight in flights {
      @figures.swap_remove(flight)
      @timings.swap_remove(flight)
    }
  }
}

fn Ledger.begin(edit self, run: Run) {
  @blame_interrupted()
  if @run != run {
    @results.clear()
    @troubles.clear()
    if @doubted.swap_remove(run) { @remove_figures_from(run) }
    @doubt_week_after(run)
  }

  @run = run
}

fn Ledger.remove_figures_from(edit self, run: Run) {
  claim every flight: Text, figure: Figure {
    @holds(flight, figure) == ((old self).holds(flight, figure) and figure.run != run)
  }

  for _, edit figures in @figures { figures.retain(figure => figure.run != run) }
}

fn Ledger.doubt_week_after(edit self, run: Run) {
  claim every date: Run {
    @doubted.has(date)
      == ((old @doubted).has(date) or (is_in_week_after(run, date) and @has_figures_from(date)))
  }

  dates = @runs_with_figures(@figures.keys())
  @doubted.extend(dates.filter(date => 0 < time.days_between(run, date) <= days_doubted_ahead))
}

// A calculation can take the whole machine down, as by using all of its memory. If several were
// running, nobody can tell which, so none is blamed, and each will be tried again alone.
fn Ledger.blame_interrupted(edit self) {
  interrupted = @running.values()
  @running.clear()
  for job in interrupted {
    @troubles[job.flight] = Trouble { ..@trouble(job), runs_alone: true }
  }

  if interrupted is [job] { @count_crash(job, "the whole run went down with it") }
}

fn Ledger.count_crash(edit self, job: Job, how: Str) {
  before = @trouble(job)
  @troubles[job.flight] = Trouble { ..before, crashes: before.crashes + 1, last_crash: how }
}

// A flight whose inputs have changed starts with a clean record, since they may have been mended.
pub fn Ledger.trouble(self, job: Job) -> Trouble {
  if @troubles.get(job.flight) is some(known) and known.job == job {
    known
  } else {
    Trouble { job }
  }
}

fn Ledger.add_figures(edit self, group: [Result]) {
  claim every flight: Text {
    @figures.get(flight) == (old @figures).get(flight)
      or any saved in group { saved.job.flight == flight }
  }

  claim every flight: Text, figure: Figure {
    if @holds(flight, figure) and not (old self).holds(flight, figure) {
      @run == figure.run
        and any saved in group { saved.job.flight == flight and saved.fare == figure.fare }
    }
  }

  claim if @run is some(run) {
    every saved in group { @has_figure(saved.job.flight, run) }
  }

  claim every flight: Text, figure: Figure {
    if @run is some(run) and run < figure.run and @doubted.has(figure.run) {
      if (old self).holds(flight, figure) { @holds(flight, figure) }
    }
  }

  for saved in group { @add_figure(saved) }
}

fn Ledger.add_figure(edit self, saved: Result) {
  run = @run else panic("a run begins before it commits")
  edit figures = @figures.get_or_insert(saved.job.flight, [])
  figures.retain(figure => figure.run != run)

  // Figures that are waiting for their date don't count toward the limit.
  waiting = figures.filter(figure => run < figure.run and @doubted.has(figure.run))
  others = figures.filter(figure => not waiting.has(figure))
  figures.retain(figure => waiting.has(figure) or others.last_items(figures_kept - 1).has(figure))
  figures.push(Figure { run, fare: saved.fare })
}

// An earlier start of this run may have committed these flights, with other inputs.
fn Ledger.withdraw_figures(edit self, flights: [Text]) {
  claim every flight: Text, figure: Figure {
    @holds(flight, figure)
      == ((old self).holds(flight, figure) and not (flights.has(flight) and @run == figure.run))
  }

  claim every flight: Text {
    flights.has(flight) or @figures.get(flight) == (old @figures).get(flight)
  }

  run = @run else panic("a run begins before it commits")
  for flight in flights {
    if edit @figures.get(flight) is some(figures) { figures.retain(figure => figure.run != run) }
  }
}

// Returns the fare that this run has saved for the job, if there is one.
pub fn Ledger.saved_fare(self, job: Job) -> Fare? {
  // A saved result is reused if its inputs are unchanged, and only then.
  claim (result is not none) == (@results.get(job.flight) is some(was) and was.job == job)
  claim if result is some(fare) { @results.get(job.flight) == Result { job, fare } }

  saved = try @results.get(job.flight)
  if saved.job == job { saved.fare } else { none }
}

// Returns what to commit for a group, or none if any of its flights is still to be calculated.
pub fn Ledger.results_to_commit(self, jobs: [Job]) -> List<Result>? {
  claim (result is not none) == jobs.all(job => @saved_fare(job) is not none)
  claim if result is some(group) {
    group.size == jobs.size and every i in 0..jobs.size {
      group[i].job == jobs[i] and @results.get(jobs[i].flight) == group[i]
    }
  }

  var group = List<Result>()
  for job in jobs { group.push(Result { job, fare: try @saved_fare(job) }) }
  group
}

// Whether the flight's figure for the run is a result that was saved with the job's inputs.
pub spec fn Ledger.has_committed(self, job: Job, run: Run) -> Bool {
  @results.get(job.flight) is some(saved)
    and saved.job == job
    and @figure(job.flight, run) is some(figure)
    and figure.fare == saved.fare
}

// Whether this run has committed the group, with the inputs that it has now.
pub fn Ledger.is_fresh(self, jobs: [Job]) -> Bool {
  claim result == (@run is some(run) and every job in jobs { @has_committed(job, run) })

  run = @run else return false
  jobs.all(
    job => @saved_fare(job) is some(fare) and @figure(job.flight, run) == Figure { run, fare }
  )
}

pub fn Ledger.figure(self, flight: Str, run: Run) -> Figure? {
  claim (result is not none) == @has_figure(flight, run)
  claim if result is some(found) { found.run == run and @holds(flight, found) }

  try (try @figures.get(flight)).first_where(figure => figure.run == run)
}

// Returns the run that has figures for the most of these flights, and the latest of any that tie.
pub fn Ledger.best_run(self, flights: [Text], tonight: Run) -> Run? {
  claim if result is some(best) { best <= tonight and @run is some(begun) and best <= begun }

  // If any run has figures for all of the flights, it's the latest such run.
  claim every run: Run {
    if @run == tonight and run <= tonight and not flights.is_empty() and @covers(flights, run) {
      result is some(best) and @covers(flights, best) and run <= best
    }
  }

  try @usable_runs(flights, tonight).max_by(run => (@coverage(flights, run), run))
}

// Returns the runs that have a figure for any of these flights. A run for a later morning than
// tonight's doesn't count. If tonight's start couldn't be recorded, nor does one that's later than
// the ledger's own.
pub fn Ledger.usable_runs(self, flights: [Text], tonight: Run) -> List<Run> {
  claim every run in result {
    any flight in flights { @has_figure(flight, run) }
  }

  claim every run in result { run <= tonight and @run is some(begun) and run <= begun }
  claim every flight in flights, run: Run {
    if @run == tonight and run <= tonight and @has_figure(flight, run) { result.has(run) }
  }

  begun = @run else return []
  @runs_with_figures(flights).filter(run => run <= tonight and run <= begun)
}

fn Ledger.runs_with_figures(self, flights: [Text]) -> List<Run> {
  claim every flight in flights, run: Run {
    if @has_figure(flight, run) { result.has(run) }
  }

  claim every run in result {
    any flight in flights { @has_figure(flight, run) }
  }

  claim every run in result { @has_figures_from(run) }

  var runs = Set<Run>()
  for flight in flights {
    for figure in @figures.get(flight) else continue { runs.add(figure.run) }
  }

  runs.keys()
}

fn Ledger.coverage(self, flights: [Text], run: Run) -> Int {
  claim result <= flights.size and (result == flights.size) == @covers(flights, run)

  flights.count(flight => @figure(flight, run) is not none)
}

// Returns how long the flight is likely to take. `typical` is for one that has never finished.
pub fn Ledger.estimate(self, flight: Str, typical: Duration) -> Duration {
  match @timings.get(flight) else return typical {
    :took(duration) => duration
    :at_least(duration) => max(duration, typical)
  }
}

pub fn Ledger.mean_duration(self) -> Duration? {
  known =
    @timings.filter_map((_, timing) => if timing is :took(duration) { duration } else { none })
  if known.is_empty() { none } else { known.sum() / known.size }
}

// Returns the flights that are no longer flown, and have no recent figure.
pub fn Ledger.flights_to_forget(self, tonight: Run, is_flown: fn(Str) -> Bool) -> List<Text> {
  // A flight that's still flown keeps its figures, however old they are.
  claim every flight in result { not is_flown(flight) }

  // Every flight with a figure has been timed.
  @timings.keys().filter(flight => not is_flown(flight) and not @has_recent_figure(flight, tonight))
}

fn Ledger.has_recent_figure(self, flight: Str, tonight: Run) -> Bool {
  figures = @figures.get(flight) else return false
  figures.any(figure => time.days_between(figure.run, tonight) <= days_remembered)
}
