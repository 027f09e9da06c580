// Works out when whole flights would end, if the jobs took them in turn at last time's speed.

pub data Budget { time_left: Duration, max_jobs: Int } where max_jobs >= 1

pub data Flight {
  time: Duration,       // How much longer it's likely to take.
  wait: Duration = 0s,  // How long it has to wait for its retry.
  runs_alone: Bool = false,
  is_running: Bool = false,
  overrun: Duration = 0s,  // How long it has been running beyond its estimate.
}

// The flights that share the jobs from `since` on, with the end of each job's latest one.
type Stretch { since: Duration, ends: Heap<Duration> = Heap(), last_end: Duration }

fn Stretch.new(since: Duration) -> Stretch { Stretch { since, last_end: since } }

fn Stretch.next_start(self, max_jobs: Int) -> Duration {
  if @ends.size >= max_jobs and @ends.peek() is some(end) { end } else { @since }
}

// Gives a flight to the job that's free first, and returns when it starts.
fn Stretch.add(edit self, time: Duration, max_jobs: Int) -> Duration {
  start = @next_start(max_jobs)
  if @ends.size >= max_jobs { @ends.pop((a, b) => a < b) }
  @ends.push(start + time, (a, b) => a < b)
  @last_end = max(@last_end, start + time)
  start
}

// A stretch whose end a flight is waiting for, in order to run alone. Later flights may use its
// idle jobs, but only those of groups that are worth enough.
data Gap { stretch: Stretch, min_worth: F64 = 0.0 }

pub type Timetable { pub readonly budget: Budget, shared: Stretch, gap: Gap? = none }

pub fn Timetable.new(budget: Budget, running: [Flight]) -> Timetable {
  var timetable = Timetable { budget, shared: Stretch.new(0s) }
  for flight in running {
    _ = timetable.add(flight, 0.0)

    // It may be hanging. So the more it has overrun, the longer a wait for it is taken to be.
    if not flight.runs_alone {
      timetable.shared.last_end = max(timetable.shared.last_end, flight.overrun)
    }
  }

  timetable
}

// Returns when the flight starts. `worth` is its group's.
pub fn Timetable.add(edit self, flight: Flight, worth: F64) -> Duration {
  if flight.wait <= 0s { return @take_time(flight.time, flight.runs_alone, worth) }

  // Others go on while it waits for its retry, so it only takes the time that it could use before
  // the deadline.
  usable = @budget.time_left - flight.wait
  if usable <= 0s { return flight.wait }
  max(@take_time(min(flight.time, usable), flight.runs_alone, worth), flight.wait)
}

fn Timetable.take_time(edit self, time: Duration, runs_alone: Bool, worth: F64) -> Duration {
  jobs = @budget.max_jobs
  if runs_alone {
    start = @shared.last_end
    stretch = replace(edit @shared, Stretch.new(start + time))
    if not stretch.ends.is_empty() { @gap = Gap { stretch } }
    return start
  }

  if edit @gap is some(gap)
      and worth >= gap.min_worth
      and gap.stretch.next_start(jobs) + time <= gap.stretch.last_end {
    return gap.stretch.add(time, jobs)
  }

  @shared.add(time, jobs)
}

// From now on, no group that's worth less starts ahead of the flights that have been added so far.
pub fn Timetable.hold_back_below(edit self, worth: F64) {
  if edit @gap is some(gap) { gap.min_worth = max(gap.min_worth, worth) }
}

// From now on, no group at all does.
pub fn Timetable.hold_back_all(edit self) { @gap = none }

// Whether a flight that runs alone would have to wait for ones that don't.
pub fn Timetable.is_shared(self) -> Bool { not @shared.ends.is_empty() }

// Returns how much of the jobs' time is free before the deadline.
pub fn Timetable.room(self) -> Duration {
  idle_jobs = @budget.max_jobs - @shared.ends.size
  max(@budget.time_left - @shared.since, 0s) * idle_jobs
    + @shared.ends.unordered().sum(end => max(@budget.time_left - end, 0s))
}

// Returns how much of the jobs' time the flight takes. One that runs alone keeps the others idle.
pub fn Flight.work(self, budget: Budget) -> Duration {
  if @runs_alone { @time * budget.max_jobs } else { @time }
}

// Returns when those that are running or waiting for a retry could end, if nothing held them up.
pub fn earliest_end(flights: [Flight], budget: Budget) -> Duration {
  var end = flights.filter(flight => flight.is_running).map(flight => flight.time).max() else 0s

  // After each wait, there's still that flight to do, and all that wait longer.
  var alone = 0s, shared = Stretch.new(0s)
  for flight in flights.filter(flight => flight.wait > 0s).sorted_by(flight => -flight.wait) {
    if flight.runs_alone {
      alone += flight.time
    } else {
      _ = shared.add(flight.time, budget.max_jobs)
    }

    end = max(end, flight.wait + alone + shared.last_end)
  }

  end
}
