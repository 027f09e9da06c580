// The morning's output: a row for each flight, with its figure and why that isn't fresh.
import csv
import ./ledger { Figure, Ledger, Run }
import ./network { Group }
import ./night { Night }

// Where the night's work stood when the report was made.
pub table Stage | description: Str {
  working       | "the run hasn't finished"
  ended         | "the deadline came"
  interrupted   | "the run was stopped by a signal"
  failed        | "the run was stopped by an error"
}

pub type Status = fresh | older | missing

pub data Row { flight: Text, group: Text, figure: Figure?, status: Status, reason: Text }

pub fn rows(night: Night, ledger: Ledger, stage: Stage) -> List<Row> {
  // No connecting itinerary ever combines figures from different runs.
  claim every itinerary in night.network.itineraries {
    every a in result, b in result {
      if itinerary.flights.has(a.flight) and itinerary.flights.has(b.flight) {
        if a.figure is some(first) and b.figure is some(second) { first.run == second.run }
      }
    }
  }

  // Every flight has its row.
  claim result.map(row => row.flight) == night.network.group_of.keys()
  claim every row in result { night.network.group_of.get(row.flight) == row.group }

  // A flight is fresh exactly when tonight's run has committed its whole group.
  claim every row in result {
    (row.status is :fresh) == is_finished(row.group, night, ledger)
  }

  // No passenger's journey is half fresh.
  claim every itinerary in night.network.itineraries {
    every a in result, b in result {
      if itinerary.flights.has(a.flight) and itinerary.flights.has(b.flight) {
        (a.status is :fresh) == (b.status is :fresh)
      }
    }
  }

  // A fresh fare is dated tonight, and was saved with the inputs that its flight has now.
  claim every row in result {
    if row.status is :fresh {
      row.figure is some(figure) and figure.run == night.run and any job in night.jobs[row.group] {
        job.flight == row.flight and ledger.saved_fare(job) == figure.fare
      }
    }
  }

  // A flight that isn't fresh says why, and any figure that it shows was committed for it.
  claim every row in result {
    row.reason.is_empty() == (row.status is :fresh)
      and (row.figure is none) == (row.status is :missing)
      and if row.figure is some(figure) { ledger.holds(row.flight, figure) }
  }

  // No figure is used before its date.
  claim every row in result {
    if row.figure is some(figure) { figure.run <= night.run }
  }

  // If some run has figures for the whole group, no flight goes without, or gets an older one.
  claim every row in result, run: Run {
    if can_fall_back(row.group, run, night, ledger) {
      row.figure is some(figure) and run <= figure.run
    }
  }

  var outcomes = Map<Text, Outcome>()
  for name, group in night.groups {
    invariant every done, its in night.groups {
      _rest.has(done) or outcomes.get(done) is some(outcome) and outcome.suits(its, night, ledger)
    }

    outcomes[name] = outcome_of(group, night, ledger, stage)
  }

  night.network.group_of.keys().map(flight => {
    group = night.network.group_of[flight]
    row_for(flight, group, outcomes[group], ledger)
  })
}

spec fn is_finished(group: Text, night: Night, ledger: Ledger) -> Bool {
  ledger.run == night.run
    and night.jobs.get(group) is some(jobs)
    and every job in jobs { ledger.has_committed(job, night.run) }
}

spec fn can_fall_back(name: Text, run: Run, night: Night, ledger: Ledger) -> Bool {
  ledger.run == night.run
    and run <= night.run
    and night.groups.get(name) is some(group)
    and ledger.covers(group.flights, run)
}

// The one run that a group's figures come from, and why they aren't fresh.
data Outcome { run: Run?, reason: Text? }

spec fn Outcome.suits(self, group: Group, night: Night, ledger: Ledger) -> Bool {
  (@reason is none) == is_finished(group.name, night, ledger)
    and (if @run is some(used) { used <= night.run })
    and (if @reason is some(reason) { not reason.is_empty() } else { @run == night.run })
    and every run: Run {
      if can_fall_back(group.name, run, night, ledger) {
        @run is some(used) and run <= used and ledger.covers(group.flights, used)
      }
    }
}

fn outcome_of(group: Group, night: Night, ledger: Ledger, stage: Stage) -> Outcome {
  proved require identical(night.groups.get(group.name), some(group))
  claim result.suits(group, night, ledger)

  // The ledger is still on an earlier run if the journal couldn't record the start of tonight's.
  if ledger.run == night.run and ledger.is_fresh(night.jobs[group.name]) {
    return Outcome { run: night.run, reason: none }
  }

  Outcome {
    run: ledger.best_run(group.flights, night.run),
    reason: why_unfinished(group.name, night, ledger, stage),
  }
}

fn why_unfinished(group: Str, night: Night, ledger: Ledger, stage: Stage) -> Text {
  claim not result.is_empty()

  if night.set_aside(group, ledger).first() is some(job) {
    trouble = ledger.trouble(job)
    crashes = trouble.crashes.with_noun("crash", "crashes")
    return "{trouble.job.flight} was set aside after {crashes} ({trouble.last_crash})"
  }

  jobs = night.jobs[group]
  done = jobs.count(job => ledger.saved_fare(job) is not none)
  "{stage.description} with {done} of {jobs.size.with_noun("flight", "flights")} done"
}

fn row_for(flight: Str, group: Str, outcome: Outcome, ledger: Ledger) -> Row {
  claim result.flight == flight
  claim if result.figure is some(figure) { outcome.run == figure.run }

  figure = if outcome.run is some(run) { ledger.figure(flight, run) } else { none }
  reason = outcome.reason else return Row { flight, group, figure, status: :fresh, reason: "" }
  if figure is not none { return Row { flight, group, figure, status: :older, reason } }

  gap = if outcome.run is some(run) {
    "it has no figure from {run}, the run that the rest of its group uses"
  } else {
    "it has no older figure"
  }

  Row { flight, group, figure, status: :missing, reason: "{reason}; {gap}" }
}

pub fn to_csv(all: [Row]) -> Text {
  var writer = csv.Writer.for_programs(',', line_ending: :lf)
  writer.write_row(["flight", "group", "fare", "run", "status", "reason"])
  for row in all {
    (fare, run) = if row.figure is some(figure) {
      ("{figure.fare}", "{figure.run}")
    } else {
      ("", "")
    }

    writer.write_row([row.flight, row.group, fare, run, row.status.name, row.reason])
  }

  writer.take_text()
}

pub fn summary(all: [Row]) -> Text {
  Status.all.map(status => "{all.count(row => row.status == status)} {status.name}").join(", ")
}
