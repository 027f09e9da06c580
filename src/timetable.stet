// Works out when whole flights would end, if the jobs took them in turn at last time's speed.

pub data Budget { time_left: Duration, max_jobs: Int } where max_jobs >= 1

// Whether something that ends this late would miss the deadline if flights were a tenth slower.
pub fn Budget.is_at_risk(self, end: Duration) -> Bool { end + end / 10 > @time_left }

pub data Flight {
  time: Duration,       // How much longer it's likely to take.
  wait: Duration = 0s,  // How long it has to wait for its retry.
  runs_alone: Bool = false,
  is_running: Bool = false,
}

// The flights that share the jobs from `since` on, with the end of each job's latest one.
type Stretch { since: Duration, ends: Heap<Duration> = Heap(), last_end: Duration }

fn Stretch.new(since: Duration) -> Stretch { Stretch { since, last_end: since } }

// Gives a flight to the job that's free first, and returns when it starts.
fn Stretch.add(edit self, time: Duration, max_jobs: Int) -> Duration {
  require max_jobs >= 1

  var start = @since
  if @ends.size >= max_jobs {
    start = @ends.pop((a, b) => a < b) else panic("a job has a flight")
  }

  @ends.push(start + time, (a, b) => a < b)
  @last_end = max(@last_end, start + time)
  start
}

pub type Timetable { pub readonly budget: Budget, shared: Stretch }

pub fn Timetable.new(budget: Budget, running: [Flight]) -> Timetable {
  var timetable = Timetable { budget, shared: Stretch.new(0s) }
  for flight in running { _ = timetable.add(flight) }
  timetable
}

// Returns when the flight starts. Others go on while it waits for a retry, so its wait holds up no
// job, and it only takes the time that it could use before the deadline.
fn Timetable.add(edit self, flight: Flight) -> Duration {
  var time = flight.time
  if flight.wait > 0s {
    if flight.wait >= @budget.time_left { return flight.wait }
    time = min(time, @budget.time_left - flight.wait)
  }

  if not flight.runs_alone { return max(@shared.add(time, @budget.max_jobs), flight.wait) }
  start = @shared.last_end
  @shared = Stretch.new(start + time)
  max(start, flight.wait)
}

// Adds those of the flights that aren't running yet, and returns when the last of those ends.
pub fn Timetable.add_all(edit self, flights: [Flight]) -> Duration {
  var end = 0s
  for flight in flights {
    if not flight.is_running { end = max(end, @add(flight) + flight.time) }
  }

  end
}

// Returns how much of the jobs' time is free before the deadline.
pub fn Timetable.room(self) -> Duration {
  idle_jobs = @budget.max_jobs - @shared.ends.size
  max(@budget.time_left - @shared.since, 0s) * idle_jobs
    + @shared.ends.unordered().sum(end => max(@budget.time_left - end, 0s))
}

// Returns how much of the jobs' time the flight takes. One that runs alone keeps the others idle.
pub fn Flight.work(self, budget: Budget) -> Duration {
  if @runs_alone { @time * budget.max_jobs } else { @time }
}

// Returns when those that are running or waiting for a retry could end, if nothing held them up.
pub fn earliest_end(flights: [Flight], budget: Budget) -> Duration {
  var end = flights.filter(flight => flight.is_running).map(flight => flight.time).max() else 0s

  // After each wait, there's still that flight to do, and all that wait longer.
  var alone = 0s, shared = Stretch.new(0s)
  for flight in flights.filter(flight => flight.wait > 0s).sorted_by(flight => -flight.wait) {
    if flight.runs_alone {
      alone += flight.time
    } else {
      _ = shared.add(flight.time, budget.max_jobs)
    }

    end = max(end, flight.wait + alone + shared.last_end)
  }

  end
}
