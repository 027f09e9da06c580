// The morning's output: a row for each flight, with its figure and why that isn't fresh.
import csv
import ./ledger { Figure, Job, Ledger, Run }
import ./network { Group }
import ./night { Night, Policy }

// Where the night's work stood when the report was made.
pub table Stage | description: Str {
  working       | "the run hasn't finished"
  ended         | "the deadline came"
  interrupted   | "the run was stopped by a signal"
  failed        | "the run was stopped by an error"
}

pub type Status = fresh | older | missing | withheld

pub data Row { flight: Text, group: Text, figure: Figure?, status: Status, reason: Text }

pub fn rows(night: Night, ledger: Ledger, stage: Stage) -> List<Row> {
  // No connecting itinerary ever combines figures from different runs.
  claim every itinerary in night.network.itineraries {
    every a in result, b in result {
      if itinerary.flights.has(a.flight) and itinerary.flights.has(b.flight) {
        if a.figure is some(first) and b.figure is some(second) { first.run == second.run }
      }
    }
  }

  // Every flight has its row.
  claim result.map(row => row.flight) == night.network.group_of.keys()
  claim every row in result { night.network.group_of.get(row.flight) == row.group }

  // A flight is fresh or withheld exactly when tonight's run has committed its group.
  claim every row in result {
    (row.status is :fresh | :withheld) == night.is_finished_spec(row.group, ledger)
  }

  // It's then withheld exactly if it's set aside.
  claim every row in result {
    (row.status is :withheld) == is_withheld(row.flight, row.group, night, ledger)
  }

  // A group never goes without more revenue than the limit allows, nor any if there's no limit.
  claim every row in result {
    if row.status is :withheld {
      flights = night.set_aside_flights(row.group, ledger)
      flights.has(row.flight) and night.is_within_limit(row.group, flights)
    }
  }

  // No passenger's journey is half fresh, unless the rest of it is withheld and has no fare.
  claim every itinerary in night.network.itineraries {
    every a in result, b in result {
      if itinerary.flights.has(a.flight) and itinerary.flights.has(b.flight) {
        (a.status is :fresh | :withheld) == (b.status is :fresh | :withheld)
      }
    }
  }

  // A fresh fare is dated tonight, and was saved with the inputs that its flight has now.
  claim every row in result {
    if row.status is :fresh {
      row.figure is some(figure) and figure.run == night.run and any job in night.jobs[row.group] {
        job.flight == row.flight and ledger.saved_fare(job) == figure.fare
      }
    }
  }

  // A flight that isn't fresh says why, and any figure that it shows was committed for it.
  claim every row in result {
    row.reason.is_empty() == (row.status is :fresh)
      and (row.figure is none) == (row.status is :missing | :withheld)
      and if row.figure is some(figure) { ledger.holds(row.flight, figure) }
  }

  // No figure is used before its date.
  claim every row in result {
    if row.figure is some(figure) { figure.run <= night.run }
  }

  // If a group could fall back on some run, none of its flights gets an older figure. One is
  // missing only if that run or a later one lacks it, and the group can go without all that it
  // lacks.
  claim every row in result, run: Run {
    if can_fall_back(row.group, run, night, ledger) and row.status is not :withheld {
      if row.figure is some(figure) {
        run <= figure.run
      } else {
        any used: Run {
          run <= used
            and can_fall_back(row.group, used, night, ledger)
            and not ledger.has_figure(row.flight, used)
        }
      }
    }
  }

  // Without a limit, that's a run with figures for the whole group, and then no flight goes
  // without.
  claim every row in result, run: Run {
    if night.policy.withhold_up_to is none and is_whole(row.group, run, night, ledger) {
      row.figure is some(figure) and run <= figure.run
    }
  }

  var outcomes = Map<Text, Outcome>()
  for name, group in night.groups {
    invariant every done, its in night.groups {
      _rest.has(done) or outcomes.get(done) is some(outcome) and outcome.suits(its, night, ledger)
    }

    outcomes[name] = outcome_of(group, night, ledger, stage)
  }

  night.network.group_of.keys().map(flight => {
    group = night.network.group_of[flight]
    row_for(flight, group, outcomes[group], ledger)
  })
}

spec fn is_withheld(flight: Text, group: Text, night: Night, ledger: Ledger) -> Bool {
  night.is_finished_spec(group, ledger) and any job in night.jobs[group] {
    job.flight == flight and night.is_set_aside_spec(job, ledger)
  }
}

spec fn is_whole(name: Text, run: Run, night: Night, ledger: Ledger) -> Bool {
  ledger.run == night.run
    and run <= night.run
    and night.groups.get(name) is some(group)
    and ledger.covers(group.flights, run)
}

// Whether the run has figures for the group, and lacks at most flights that it can go without.
spec fn can_fall_back(name: Text, run: Run, night: Night, ledger: Ledger) -> Bool {
  ledger.run == night.run
    and run <= night.run
    and night.groups.get(name) is some(group)
    and (any flight in group.flights { ledger.has_figure(flight, run) })
    and has_enough_spec(group, run, night, ledger)
}

spec fn has_enough_spec(group: Group, run: Run, night: Night, ledger: Ledger) -> Bool {
  lacking = group.flights.filter(flight => not ledger.has_figure(flight, run))
  ledger.covers(group.flights, run) or night.is_within_limit(group.name, lacking)
}

// The one run that a group's figures come from, why they aren't fresh, and the jobs that it's fresh
// without, by their flights.
data Outcome { run: Run?, reason: Text?, withheld: Map<Text, Job> = Map() }

spec fn Outcome.suits(self, group: Group, night: Night, ledger: Ledger) -> Bool {
  (@reason is none) == night.is_finished_spec(group.name, ledger)
    and (every flight: Text {
      @withheld.has(flight) == is_withheld(flight, group.name, night, ledger)
    })
    and (if @run is some(used) { used <= night.run })
    and (if @reason is some(reason) { not reason.is_empty() } else { @run == night.run })
    and every run: Run {
      if @reason is not none and can_fall_back(group.name, run, night, ledger) {
        @run is some(used) and run <= used and can_fall_back(group.name, used, night, ledger)
      }
    }
}

fn outcome_of(group: Group, night: Night, ledger: Ledger, stage: Stage) -> Outcome {
  proved require identical(night.groups.get(group.name), some(group))
  claim result.suits(group, night, ledger)

  if night.is_finished(group.name, ledger) {
    withheld = Map.of(night.set_aside(group.name, ledger), job => (job.flight, job))
    return Outcome { run: night.run, reason: none, withheld }
  }

  Outcome {
    run: run_to_fall_back_on(group, night, ledger),
    reason: why_unfinished(group, night, ledger, stage),
  }
}

// A run that withheld a flight still counts, so that fares don't step back to before it.
fn run_to_fall_back_on(group: Group, night: Night, ledger: Ledger) -> Run? {
  proved require identical(night.groups.get(group.name), some(group))
  claim if result is some(used) { used <= night.run }
  claim every run: Run {
    if can_fall_back(group.name, run, night, ledger) {
      result is some(used) and run <= used and can_fall_back(group.name, used, night, ledger)
    }
  }

  if night.policy.withhold_up_to is not none {
    runs = ledger.usable_runs(group.flights, night.run)
    good = runs.filter(run => has_enough(group, run, night, ledger))
    prove every run: Run {
      if can_fall_back(group.name, run, night, ledger) { good.has(run) }
    }

    if good.max() is some(latest) { return latest }
  }

  ledger.best_run(group.flights, night.run)
}

fn has_enough(group: Group, run: Run, night: Night, ledger: Ledger) -> Bool {
  claim result == has_enough_spec(group, run, night, ledger)

  lacking = group.flights.filter(flight => ledger.figure(flight, run) is none)
  night.can_go_without(group.name, lacking)
}

fn why_unfinished(group: Group, night: Night, ledger: Ledger, stage: Stage) -> Text {
  proved require identical(night.groups.get(group.name), some(group))
  claim not result.is_empty()

  set_aside = night.set_aside(group.name, ledger)
  flights = set_aside.map(job => job.flight)
  if not night.can_go_without(group.name, flights) {
    reason = why_set_aside(set_aside[0], ledger)
    if night.policy.withhold_up_to is none { return reason }
    share = night.network.share(group, flights)
    return "{reason}; withholding would cost {share}% of its group's revenue"
  }

  jobs = night.jobs[group.name]
  done = jobs.count(job => ledger.saved_fare(job) is not none)
  "{stage.description} with {done} of {jobs.size.with_noun("flight", "flights")} done"
}

fn why_set_aside(job: Job, ledger: Ledger) -> Text {
  trouble = ledger.trouble(job)
  crashes = trouble.crashes.with_noun("crash", "crashes")
  "{job.flight} was set aside after {crashes} ({trouble.last_crash})"
}

fn row_for(flight: Str, group: Str, outcome: Outcome, ledger: Ledger) -> Row {
  claim result.flight == flight
  claim if result.figure is some(figure) { outcome.run == figure.run }

  if outcome.withheld.get(flight) is some(job) {
    why = "{why_set_aside(job, ledger)}; withheld so that the rest of its group is fresh"
    return Row { flight, group, figure: none, status: :withheld, reason: why }
  }

  figure = if outcome.run is some(run) { ledger.figure(flight, run) } else { none }
  reason = outcome.reason else return Row { flight, group, figure, status: :fresh, reason: "" }
  if figure is not none { return Row { flight, group, figure, status: :older, reason } }

  gap = if outcome.run is some(run) {
    "it has no figure from {run}, the run that the rest of its group uses"
  } else {
    "it has no older figure"
  }

  Row { flight, group, figure, status: :missing, reason: "{reason}; {gap}" }
}

pub fn to_csv(all: [Row]) -> Text {
  var writer = csv.Writer.for_programs(',', line_ending: :lf)
  writer.write_row(["flight", "group", "fare", "run", "status", "reason"])
  for row in all {
    (fare, run) = if row.figure is some(figure) {
      ("{figure.fare}", "{figure.run}")
    } else {
      ("", "")
    }

    writer.write_row([row.flight, row.group, fare, run, row.status.name, row.reason])
  }

  writer.take_text()
}

pub fn summary(all: [Row], policy: Policy) -> Text {
  counted =
    Status.all.filter(status => status is not :withheld or policy.withhold_up_to is not none)
  counted.map(status => "{all.count(row => row.status == status)} {status.name}").join(", ")
}
