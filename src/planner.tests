import ./ledger { Result }
import ./night { Percent }
import ./samples { commit_on, day, job, network_of, night_of, set_aside }

// Every flight that's committed takes 10 s, and every route earns the same.
fn queue_on(
  number: Int,
  routes: [Text],
  ledger: Ledger,
  situation: Situation,
  limit: Percent? = none,
  first: Str = "",
) -> Text {
  var tonight = copy ledger
  tonight.apply(:began(day(number)))
  planned = plan(night_of(number, network_of(routes), limit, first), tonight, situation)
  planned.queue.map(queued => queued.flight).join(" ")
}

fn within(time_left: Duration) -> Situation {
  Situation { budget: Budget { time_left, max_jobs: 1 } }
}

test "a group goes first from the morning that its figures reach the limit" {
  var ledger = Ledger.new()
  commit_on(edit ledger, 1, "A B C")
  commit_on(edit ledger, 2, "D")
  routes: List<Text> = ["A B C", "D", "D"]
  expect queue_on(3, routes, ledger, within(1h)) == "D A B C"
  expect queue_on(4, routes, ledger, within(1h)) == "A B C D"
}

test "a flight with no figure makes its group stale" {
  var ledger = Ledger.new()
  commit_on(edit ledger, 1, "A B C")
  expect queue_on(2, ["A", "B C N"], ledger, within(1h)) == "B C N A"
}

test "work that's already done makes a group cheaper to finish" {
  var ledger = Ledger.new()
  commit_on(edit ledger, 1, "A B C D E")
  expect queue_on(2, ["A B C", "D E"], ledger, within(25s)) == "D E A B C"

  ledger.apply(:began(day(2)))
  for flight in ["A", "B"] {
    ledger.apply(:calculated(Result { job: job(flight), fare: "2" }, 10s))
  }

  expect queue_on(2, ["A B C", "D E"], ledger, within(25s)) == "C D E"
}

test "in a group, a flight that has crashed goes first, and then the slowest" {
  var ledger = Ledger.new()
  commit_on(edit ledger, 1, "A B C")
  ledger.apply(:began(day(2)))
  ledger.apply(:stopped(job("B"), 1m))
  ledger.apply(:crashed(job("C"), "it broke"))
  expect queue_on(2, ["A B C"], ledger, within(1h)) == "C B A"
}

test "a group goes on while all of its set-aside flights together are within the limit" {
  routes: List<Text> = ["A B", "A", "A X", "B Y"]
  var ledger = Ledger.new()
  ledger.apply(:began(day(1)))
  set_aside(edit ledger, "X")
  expect queue_on(1, routes, ledger, within(1h), limit: 25) == "A B Y"
  expect queue_on(1, routes, ledger, within(1h), limit: 24) == ""
  expect queue_on(1, routes, ledger, within(1h)) == ""

  set_aside(edit ledger, "Y")
  expect queue_on(1, routes, ledger, within(1h), limit: 50) == "A B"
  expect queue_on(1, routes, ledger, within(1h), limit: 49) == ""
}

test "a group with a set-aside flight costs only the work of its others" {
  var ledger = Ledger.new()
  commit_on(edit ledger, 1, "A B X C")
  ledger.apply(:began(day(2)))
  routes: List<Text> = ["A B", "A", "A", "A X", "C"]
  expect queue_on(2, routes, ledger, within(25s), limit: 25) == "C A B X"
  set_aside(edit ledger, "X")
  expect queue_on(2, routes, ledger, within(25s), limit: 25) == "A B C"
}

test "a group grows stale while one of its flights is withheld, and that flight is tried again" {
  var ledger = Ledger.new()
  commit_on(edit ledger, 1, "A X")
  commit_on(edit ledger, 2, "A C")
  commit_on(edit ledger, 3, "A C")
  routes = List.filled(20, Text("C")) + ["A", "A X"]
  expect queue_on(4, routes, ledger, within(1h), limit: 50) == "A X C"
}

test "a flight that's running or resting isn't queued" {
  situation = Situation {
    ..within(1h),
    running: Map.of_pairs([("A", 1s)]),
    resting: Map.of_pairs([("B", 1s)]),
  }

  expect queue_on(1, ["A B C"], Ledger.new(), situation) == "C"
}

test "a flight that has never been timed is expected to take as long as the others do" {
  var ledger = Ledger.new()
  commit_on(edit ledger, 1, "A")
  routes: List<Text> = ["M N", "M", "M", "P"]
  expect queue_on(2, routes, ledger, within(25s)) == "M N P"
  expect queue_on(2, routes, ledger, within(15s)) == "P M N"
}

test "a group whose slowest flight can't finish waits, however many jobs there are" {
  var ledger = Ledger.new()
  commit_on(edit ledger, 1, "A B C")
  ledger.apply(:stopped(job("A"), 1m))
  situation = Situation { budget: Budget { time_left: 30s, max_jobs: 9 } }
  expect queue_on(2, List.filled(20, Text("A B")) + ["C"], ledger, situation) == "C A B"
}

test "the time that a flight has been running counts as work done" {
  var ledger = Ledger.new()
  commit_on(edit ledger, 1, "A B C D")
  (elapsed, expected) = each((1s, "D B C"), (9s, "B C D"))
  budget = Budget { time_left: 15s, max_jobs: 2 }
  situation = Situation { budget, running: Map.of_pairs([("A", elapsed)]) }
  expect queue_on(2, ["A B C", "A", "A", "A", "D"], ledger, situation) == expected
}

test "a running flight takes a job's time, even if its group has been stopped" {
  var ledger = Ledger.new()
  commit_on(edit ledger, 1, "H J S A X")
  ledger.apply(:began(day(2)))
  set_aside(edit ledger, "X")
  (elapsed, expected) = each((1s, "S H J"), (9s, "H J S"))
  situation = Situation { ..within(25s), running: Map.of_pairs([("A", elapsed)]) }
  expect queue_on(2, ["H J", "H", "H", "S", "S", "A X"], ledger, situation) == expected
}

test "a group takes the earliest place of any of its flights, and keeps its own order" {
  var ledger = Ledger.new()
  commit_on(edit ledger, 1, "A B C D E")
  (first, expected) = each(
    ("", "A B C D E"),
    ("E", "D E A B C"),
    ("E C", "D E B C A"),
    ("C E", "B C D E A"),
    ("E C D E", "D E B C A"),
    ("Z C e", "B C A D E"),
  )
  expect queue_on(2, ["A", "B C", "D E"], ledger, within(1h), first: first) == expected
}

test "a named group goes after another from the morning that the other is stale" {
  var ledger = Ledger.new()
  commit_on(edit ledger, 1, "A")
  commit_on(edit ledger, 2, "B")
  expect queue_on(3, ["A", "B"], ledger, within(1h), first: "B") == "B A"
  expect queue_on(4, ["A", "B"], ledger, within(1h), first: "B") == "A B"
  expect queue_on(4, ["A", "B"], ledger, within(1h), first: "B A") == "A B"
  expect queue_on(5, ["A", "B"], ledger, within(1h), first: "B A") == "B A"
}

test "naming a set-aside flight doesn't bring it back, but places the rest of its group" {
  routes: List<Text> = ["A B", "A", "A", "A X", "C", "C", "C"]
  var ledger = Ledger.new()
  ledger.apply(:began(day(1)))
  set_aside(edit ledger, "X")
  expect queue_on(1, routes, ledger, within(1h), limit: 25) == "C A B"
  expect queue_on(1, routes, ledger, within(1h), limit: 25, first: "X") == "A B C"
  expect queue_on(1, routes, ledger, within(1h), limit: 24, first: "X") == "C"
}

// H and J earn the most, and S the most for its time. N is the one to name.
fn hub_spoke_and_sale() -> List<Text> { List.filled(3, Text("H J")) + ["S", "S", "N"] }

test "a named flight that's far too long takes only one job's time from the others" {
  var ledger = Ledger.new()
  commit_on(edit ledger, 1, "H J S N")
  ledger.apply(:stopped(job("N"), 10h))
  (time_left, expected) = each((15s, "N S H J"), (25s, "N H J S"))
  situation = Situation { budget: Budget { time_left, max_jobs: 2 } }
  expect queue_on(2, hub_spoke_and_sale(), ledger, situation, first: "N") == expected
}

test "the plan keeps time for a named flight's retry, as far as that's before the deadline" {
  var ledger = Ledger.new()
  commit_on(edit ledger, 1, "H J S N")
  (wait, expected) = each((1s, "S H J"), (19s, "S H J"), (20s, "H J S"), (1h, "H J S"))
  situation = Situation { ..within(25s), resting: Map.of_pairs([("N", wait)]) }
  expect queue_on(2, hub_spoke_and_sale(), ledger, situation, first: "N") == expected
}

// Time goes in turns of 10 s, which is what each flight takes.
type Turns = Int where 0 <= it <= 6
type Jobs = Int where 1 <= it <= 3
data Pending { wait: Turns, runs_alone: Bool }

// Tries every way to give each of the remaining flights a turn.
fn can_finish(flights: [Pending], taken: [Int], jobs: Int, turns: Int) -> Bool {
  flight = flights.get(taken.size) else return true
  for turn in flight.wait..turns {
    var beside = List<Pending>()
    for other, its in taken {
      if its == turn { beside.push(flights[other]) }
    }

    has_room = beside.is_empty()
      or (beside.size < jobs
        and not flight.runs_alone
        and not beside.any(other => other.runs_alone))
    if has_room and can_finish(flights, taken + [turn], jobs, turns) { return true }
  }

  false
}

test "the plan counts on a group exactly when some schedule could finish it" (
  drawn: (Pending, [Pending?; 3]),
  jobs: Jobs,
  turns: Turns,
) {
  flights = [drawn.0] + drawn.1.filter_map(flight => flight)
  route = ["A", "B", "C", "D"][..flights.size].join(" ")
  var ledger = Ledger.new(), resting = Map<Text, Duration>()
  commit_on(edit ledger, 1, route)
  ledger.apply(:began(day(2)))
  for index, name in route.words().list() {
    if flights[index].runs_alone { ledger.apply(:started(job(name))) }
    if flights[index].wait > 0 { resting[name] = 10s * flights[index].wait }
  }

  ledger.apply(:began(day(2)))
  situation = Situation { budget: Budget { time_left: 10s * turns, max_jobs: jobs }, resting }
  planned = plan(night_of(2, network_of([route])), ledger, situation)
  expect planned.summary.ends_with(" 0 unlikely to finish") == can_finish(flights, [], jobs, turns)
}
