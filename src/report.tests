import ./ledger { Result }
import ./night { Percent }
import ./samples { Route, commit_on, day, job, network_of, network_of_routes, night_of, set_aside }

fn lines_on(number: Int, routes: [Text], ledger: Ledger, limit: Percent? = none) -> List<Text> {
  text = to_csv(rows(night_of(number, network_of(routes), limit), ledger, :ended))
  text.lines()[1..].map(line => copy line)
}

test "a completed group is fresh, and a half-done one keeps all of its older figures" {
  var ledger = Ledger.new()
  commit_on(edit ledger, 1, "A B C")
  commit_on(edit ledger, 2, "C")
  ledger.apply(:calculated(Result { job: job("A"), fare: "2" }, 10s))
  expect lines_on(2, ["A B", "C", "D"], ledger) == [
    "A,A,1,2027-01-01,older,the deadline came with 1 of 2 flights done",
    "B,A,1,2027-01-01,older,the deadline came with 1 of 2 flights done",
    "C,C,2,2027-01-02,fresh,",
    "D,D,,,missing,the deadline came with 0 of 1 flight done; it has no older figure",
  ]
}

test "a new connection takes its flights back to a run that they share" {
  var ledger = Ledger.new()
  commit_on(edit ledger, 1, "A B")
  commit_on(edit ledger, 2, "B")
  ledger.apply(:began(day(3)))
  expect lines_on(3, ["A B"], ledger).all(line => line.contains(",1,2027-01-01,older,"))
}

test "a flight that shares no run with its group gets no figure" {
  var ledger = Ledger.new()
  commit_on(edit ledger, 1, "A")
  commit_on(edit ledger, 2, "B")
  ledger.apply(:began(day(3)))
  expect lines_on(3, ["A B"], ledger) == [
    `A,A,,,missing,"the deadline came with 0 of 2 flights done; it has no figure from 2027-01-02, the run that the rest of its group uses"`,
    "B,A,2,2027-01-02,older,the deadline came with 0 of 2 flights done",
  ]
}

// X and Y each have a share of 25.
const hub: List<Text> = ["A B", "A", "A X", "B Y"]

test "a withheld flight has no figure, and a reason of its own" {
  var ledger = Ledger.new()
  commit_on(edit ledger, 1, "A B X Y")
  commit_on(edit ledger, 2, "A B")
  set_aside(edit ledger, "X Y")
  expect lines_on(2, hub, ledger, limit: 50) == [
    "A,A,2,2027-01-02,fresh,",
    "B,A,2,2027-01-02,fresh,",
    "X,A,,,withheld,X was set aside after 3 crashes (X broke); withheld so that the rest of its group is fresh",
    "Y,A,,,withheld,Y was set aside after 3 crashes (Y broke); withheld so that the rest of its group is fresh",
  ]
}

test "a group that's over the limit says what withholding would cost" {
  var ledger = Ledger.new()
  ledger.apply(:began(day(1)))
  set_aside(edit ledger, "Y X")
  expect lines_on(1, hub, ledger, limit: 49)[0]
    == "A,A,,,missing,X was set aside after 3 crashes (X broke); withholding would cost 50% of its group's revenue; it has no older figure"
  expect lines_on(1, hub, ledger)[0]
    == "A,A,,,missing,X was set aside after 3 crashes (X broke); it has no older figure"
}

test "a group that's within the limit is unfinished until all of its other flights are done" {
  var ledger = Ledger.new()
  commit_on(edit ledger, 1, "A B X Y")
  ledger.apply(:began(day(2)))
  for flight in ["A", "B"] {
    ledger.apply(:calculated(Result { job: job(flight), fare: "2" }, 10s))
  }

  set_aside(edit ledger, "X")
  ledger.apply(:crashed(job("Y"), "it broke"))
  expect lines_on(2, hub, ledger, limit: 50).all(line => {
    line.ends_with(",1,2027-01-01,older,the deadline came with 2 of 4 flights done")
  })
}

// Each flight's fare, as in "A:1 B:", on a night when nothing has been calculated.
fn fares_on(number: Int, take ledger: Ledger, limit: Percent?) -> Text {
  ledger.apply(:began(day(number)))
  all = rows(night_of(number, network_of(hub), limit), ledger, :ended)
  all.map(row => "{row.flight}:{row.figure?.fare else ""}").join(" ")
}

test "an unfinished group falls back on the latest run that lacks no more than the limit" {
  var ledger = Ledger.new()
  commit_on(edit ledger, 1, "A B X Y")
  commit_on(edit ledger, 3, "A B")
  commit_on(edit ledger, 2, "A B X")
  commit_on(edit ledger, 20, "A B X Y")
  expect fares_on(4, ledger, 50) == "A:3 B:3 X: Y:"
  expect fares_on(4, ledger, each(25, 49)) == "A:2 B:2 X:2 Y:"
  expect fares_on(4, ledger, each(24, none)) == "A:1 B:1 X:1 Y:1"
}

test "if every run lacks more than the limit, the one with the most figures is used" {
  var ledger = Ledger.new()
  commit_on(edit ledger, 1, "B X Y")
  commit_on(edit ledger, 2, "A B")
  expect fares_on(3, ledger, 49) == "A: B:1 X:1 Y:1"
  expect fares_on(3, ledger, 50) == "A:2 B:2 X: Y:"
}

// A fare is the number of the day that it was calculated on, so this doesn't trust a figure's date.
test "whatever was committed, an itinerary's fares were all calculated on one night" (
  commits: List<Route>,
  routes: List<Route>,
) {
  var ledger = Ledger.new()
  for number, route in commits {
    commit_on(edit ledger, number + 1, route.flights().join(" "))
  }

  few = routes.first_items(4)
  all = rows(night_of(commits.size, network_of_routes(few)), ledger, :ended)
  for route in few {
    legs = all.filter(row => route.flights().has(row.flight))
    expect legs.size == route.flights().size
    expect Set.of(legs.filter_map(row => row.figure?.fare)).size <= 1
    expect legs.all(row => row.status is :fresh) or legs.all(row => not row.reason.is_empty())
  }
}

// A run with a deadline that's this many days too late, before the operator corrects it.
data Mistake { days_ahead: DaysAhead, commits: Route }
type DaysAhead = Int where 1 <= it <= 12

data Evening { mistakes: [Mistake?; 2], commits: Route }

test "whichever deadlines were mistyped, a figure is from the night that it's dated with" (
  evenings: [Evening; 14],
  routes: [Route; 3],
) {
  var ledger = Ledger.new()
  for index, evening in evenings {
    tonight = index + 1
    for mistake in evening.mistakes.filter_map(drawn => drawn) {
      ledger.apply(:began(day(tonight + mistake.days_ahead)))
      group = mistake.commits.flights().map(flight => Result { job: job(flight), fare: "0" })
      ledger.apply(:committed(group))
    }

    commit_on(edit ledger, tonight, evening.commits.flights().join(" "))
    for row in rows(night_of(tonight, network_of_routes(routes)), ledger, :ended) {
      figure = row.figure else continue
      expect day(figure.fare.to_int() else panic("it's a day's number")) == figure.run
    }
  }
}
