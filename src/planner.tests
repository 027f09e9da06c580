import ./ledger { Result }
import ./samples { commit_on, day, job, network_of, night_of }

// Every flight that's committed takes 10 s, and every route earns the same.
fn queue_on(number: Int, routes: [Text], ledger: Ledger, situation: Situation) -> Text {
  var tonight = copy ledger
  tonight.apply(:began(day(number)))
  planned = plan(night_of(number, network_of(routes)), tonight, situation)
  planned.queue.map(queued => queued.flight).join(" ")
}

fn within(time_left: Duration) -> Situation {
  Situation { budget: Budget { time_left, max_jobs: 1 } }
}

test "a group goes first from the morning that its figures reach the limit" {
  var ledger = Ledger.new()
  commit_on(edit ledger, 1, "A B C")
  commit_on(edit ledger, 2, "D")
  routes: List<Text> = ["A B C", "D", "D"]
  expect queue_on(3, routes, ledger, within(1h)) == "D A B C"
  expect queue_on(4, routes, ledger, within(1h)) == "A B C D"
}

test "a flight with no figure makes its group stale" {
  var ledger = Ledger.new()
  commit_on(edit ledger, 1, "A B C")
  expect queue_on(2, ["A", "B C N"], ledger, within(1h)) == "B C N A"
}

test "work that's already done makes a group cheaper to finish" {
  var ledger = Ledger.new()
  commit_on(edit ledger, 1, "A B C D E")
  expect queue_on(2, ["A B C", "D E"], ledger, within(25s)) == "D E A B C"

  ledger.apply(:began(day(2)))
  for flight in ["A", "B"] {
    ledger.apply(:calculated(Result { job: job(flight), fare: "2" }, 10s))
  }

  expect queue_on(2, ["A B C", "D E"], ledger, within(25s)) == "C D E"
}

test "in a group, a flight that has crashed goes first, and then the slowest" {
  var ledger = Ledger.new()
  commit_on(edit ledger, 1, "A B C")
  ledger.apply(:began(day(2)))
  ledger.apply(:stopped(job("B"), 1m))
  ledger.apply(:crashed(job("C"), "it broke"))
  expect queue_on(2, ["A B C"], ledger, within(1h)) == "C B A"
}

test "a flight that's running or resting isn't queued" {
  situation = Situation { ..within(1h), running: Map.of_pairs([("A", 1s)]), resting: Set.of(["B"]) }
  expect queue_on(1, ["A B C"], Ledger.new(), situation) == "C"
}
