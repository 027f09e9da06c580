import ./samples { commit_on, day, job }

fn with_result_for(flight: Str) -> Ledger {
  var ledger = Ledger.new()
  ledger.apply(:began(day(1)))
  ledger.apply(:calculated(Result { job: job(flight), fare: "99.5" }, 10s))
  ledger
}

test "a fare is a plain decimal number" {
  expect is_fare(each("0", "120", "99.125"))
  expect not is_fare(each("", ".", "1.", ".5", "-1", "1e3", "NaN", "1.2.3", "1 2"))
}

test "a result outlasts a restart, but not a change of inputs or a new run" {
  var ledger = with_result_for("A")
  ledger.apply(:began(day(1)))
  expect ledger.saved_fare(job("A")) == "99.5"
  expect ledger.saved_fare(job("A", version: 1)) is none
  ledger.apply(:began(day(2)))
  expect ledger.saved_fare(job("A")) is none
}

test "a result is no figure until its whole group is committed" {
  var ledger = with_result_for("A")
  jobs = [job("A"), job("B")]
  expect ledger.results_to_commit(jobs) is none

  ledger.apply(:calculated(Result { job: job("B"), fare: "7" }, 10s))
  expect ledger.best_run(["A", "B"], day(1)) is none and not ledger.is_fresh(jobs)

  ledger.apply(:committed(ledger.results_to_commit(jobs) else panic("both are saved")))
  expect ledger.figure("A", day(1)) == Figure { run: day(1), fare: "99.5" }
  expect ledger.is_fresh(jobs) and not ledger.is_fresh([job("A"), job("B", version: 1)])
}

test "a withheld flight loses tonight's figure, and keeps those of other runs" {
  var ledger = Ledger.new()
  for number in [30, 1, 2] { commit_on(edit ledger, number, "A X") }
  ledger.apply(:committed_without([Result { job: job("A"), fare: "9" }], ["X", "N"]))
  expect ledger.figure("A", day(2))?.fare == "9"
  expect ledger.figure("X", day(2)) is none and ledger.figure("N", day(2)) is none
  expect ledger.figure("X", day(each(1, 30))) is not none
}

test "flights fall back on the run that covers the most of them, and then on the latest" {
  var ledger = Ledger.new()
  commit_on(edit ledger, 1, "A B")
  commit_on(edit ledger, 2, "B C")
  expect ledger.best_run(["A", "B"], day(2)) == day(1)
  expect ledger.best_run(["B"], day(2)) == day(2)
  expect ledger.best_run(["A", "B", "C", "D"], day(2)) == day(2)
}

test "a flight keeps the figures of its last seven runs" {
  var ledger = Ledger.new()
  for number in 1..=8 {
    commit_on(edit ledger, number, "A")
    commit_on(edit ledger, number, "A")
  }

  expect ledger.figure("A", day(1)) is none and ledger.figure("A", day(2)) is not none
}

test "figures that are dated in the future don't hide tonight's" {
  var ledger = Ledger.new()
  commit_on(edit ledger, 9000, "A")
  commit_on(edit ledger, 1, "A")
  expect ledger.best_run(["A"], day(1)) == day(1)
}

test "a run that's dated long ago, by a clock that was reset, costs no figures" {
  var ledger = Ledger.new()
  commit_on(edit ledger, 1, "A")
  ledger.apply(:began(day(each(-20_000, -7))))
  tonight = day(each(1, 2))
  ledger.apply(:began(tonight))
  expect ledger.best_run(["A"], tonight) == day(1)
}

test "a run removes its date's figures if one began in the seven days before, and not otherwise" {
  days_early = each(-1..=8)
  var ledger = Ledger.new()
  commit_on(edit ledger, 16, "A")
  for number in [16 - days_early, 17] { ledger.apply(:began(day(number))) }
  expect ledger.figure("A", day(16)) is not none

  ledger.apply(:began(day(16)))
  expect (ledger.figure("A", day(16)) is none) == (days_early is 1..=7)
}

type Day = Int where 1 <= it <= 20
data Start { day: Day, commits: Bool }

// One flight's figure in a plain model. It's in doubt once a run has begun in the week before it.
data Kept { day: Int, fare: Fare, is_in_doubt: Bool = false }

fn after_start(before: [Kept], start: Start, fare: Fare) -> List<Kept> {
  var kept = before.filter(figure => not (figure.is_in_doubt and figure.day == start.day))
  for edit figure in kept {
    if figure.day - start.day is 1..=7 { figure.is_in_doubt = true }
  }

  if not start.commits { return kept }
  kept.retain(figure => figure.day != start.day)
  kept.push(Kept { day: start.day, fare })

  // Those that are waiting for their date don't count among the last seven runs.
  var counted = 0
  for position in reverse 0..kept.size {
    if kept[position].is_in_doubt and kept[position].day > start.day { continue }
    counted += 1
    if counted > 7 { _ = kept.remove(position) }
  }

  kept
}

test "in whatever order dates come, a flight has the figures that a plain model keeps" (
  starts: List<Start>,
) {
  good_week = [10, 11, 12, 13, 14, 15, 16].map(number => Start { day: number, commits: true })
  var ledger = Ledger.new(), model = List<Kept>()
  for serial, start in good_week + starts {
    ledger.apply(:began(day(start.day)))
    if start.commits {
      ledger.apply(:committed([Result { job: job("A"), fare: "{serial}" }]))
    }

    model = after_start(model, start, "{serial}")
    for number in 1..=20 {
      expected = model.first_where(figure => figure.day == number)?.fare
      expect ledger.figure("A", day(number))?.fare == expected
    }
  }
}

test "being stopped can raise a flight's estimate, but never lowers it" {
  var ledger = with_result_for("A")
  for flight in ["A", "B"] { ledger.apply(:stopped(job(flight), 1s)) }
  expect ledger.estimate("A", 5s) == 10s and ledger.estimate("B", 5s) == 5s
  ledger.apply(:stopped(job("A"), 1h))
  expect ledger.estimate("A", 5s) == 1h
}

test "a flight is forgotten once it's no longer flown and its figures are over 30 days old" {
  var ledger = Ledger.new()
  commit_on(edit ledger, 1, "A B")
  expect ledger.flights_to_forget(day(31), flight => flight == "A").is_empty()
  expect ledger.flights_to_forget(day(32), flight => flight == "A") == ["B"]

  ledger.apply(:forgot(["B"]))
  expect ledger.figure("B", day(1)) is none and ledger.figure("A", day(1)) is not none
  expect ledger.flights_to_forget(day(32), _ => false) == ["A"]
}

test "a restart blames only the flight that hadn't ended" {
  var ledger = Ledger.new()
  ledger.apply(:began(day(1)))
  for flight in ["A", "B"] { ledger.apply(:started(job(flight))) }
  ledger.apply(
    each(
      Event.calculated(Result { job: job("A"), fare: "1" }, 1s),
      Event.crashed(job("A"), "it broke"),
      Event.stopped(job("A"), 1s),
    )
  )

  before = ledger.trouble(job("A"))
  ledger.apply(:began(day(1)))
  expect ledger.trouble(job("A")) == before and ledger.trouble(job("B")).crashes == 1
}

test "a killed flight runs alone for the rest of the night, and no longer" {
  var ledger = Ledger.new()
  ledger.apply(:began(day(1)))
  ledger.apply(:started(job("A")))
  ledger.apply(:began(day(1)))
  ledger.apply(:crashed(job("A"), "it broke"))
  expect ledger.trouble(job("A"))
    == Trouble { job: job("A"), crashes: 2, last_crash: "it broke", runs_alone: true }

  ledger.apply(:began(day(2)))
  expect ledger.trouble(job("A")) == Trouble { job: job("A") }
}
