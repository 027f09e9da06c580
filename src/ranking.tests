import ./timetable { Budget, Flight }

// What a candidate is made from, once the budget is known.
data Group { name: Text, revenue: Int, age: Int?, flights: List<Flight>, place: Size? = none }

fn ranking_of(groups: [Group], budget: Budget, running: [Flight] = []) -> Ranking {
  candidates = groups.map(its => {
    Candidate.new(its.name, F64(its.revenue), its.age, its.place, its.flights, 3, budget)
  })

  rank(candidates, Timetable.new(budget, running))
}

// A group whose flights take a second each, or that has one which takes no time.
fn group(name: Str, revenue: Int, seconds: Size, age: Int? = 1) -> Group {
  flights = List.filled(max(seconds, 1), Flight { time: 1s * min(seconds, 1) })
  Group { name, revenue, age, flights }
}

fn order(candidates: [Group], seconds: Int, max_jobs: Size = 1) -> Text {
  ranked = ranking_of(candidates, Budget { time_left: 1s * seconds, max_jobs })
  var positions = ranked.turns.map(turn => turn.candidate)
  positions.dedup()
  positions
    .map(position => {
      "{candidates[position].name}:{if ranked.is_chosen[position] { "fits" } else { "unlikely" }}"
    })
    .join(" ")
}

test "a stale group goes first, even if it earns nothing and can't finish" {
  stale = group("stale", 0, 500, age: each(3, 9000, none))
  expect order([group("rich", 1_000_000, 10, age: 2), stale], 100) == "stale:unlikely rich:unlikely"
}

test "of the stale groups, those that can finish go first" {
  candidates = [group("huge", 900, 500, age: 5), group("small", 1, 10, age: 3)]
  expect order(candidates, 100) == "small:fits huge:unlikely"
}

test "the others compete for the time that the stale groups leave" {
  candidates = [group("long", 900, 80), group("short", 50, 40), group("stale", 1, 50, age: 3)]
  expect order(candidates, 100) == "stale:fits short:fits long:unlikely"
}

test "the choice depends on the time that's left" {
  candidates = [group("hub", 1000, 100), group("spoke", 200, 10)]
  expect order(candidates, 200) == "spoke:fits hub:fits"
  expect order(candidates, 105) == "hub:fits spoke:unlikely"
  expect order(candidates, 50) == "spoke:fits hub:unlikely"
  expect order(candidates, 61, max_jobs: 2) == "spoke:fits hub:fits"
}

test "a group that a tenth more would make late waits for none that's worth under half as much" {
  hub = group("hub", 1000, 90)
  expect order([hub, group("spoke", 499, 10)], 110) == "spoke:fits hub:fits"
  expect order([hub, group("spoke", 499, 10)], 109) == "hub:fits spoke:fits"
  expect order([hub, group("spoke", 500, 10)], 109) == "spoke:fits hub:fits"

  // Worth goes by age too, and staleness and names come before all of this.
  expect order([hub, group("spoke", 250, 10, age: 2)], 109) == "spoke:fits hub:fits"
  spoke = each(group("spoke", 1, 10, age: 3), named(0, group("spoke", 1, 10)))
  expect order([hub, spoke], 109) == "spoke:fits hub:fits"
}

test "older figures outweigh a little more revenue" {
  candidates = [group("newer", 150, 60), group("older", 100, 60, age: 2)]
  expect order(candidates, 100) == "older:fits newer:unlikely"
}

test "a slow flight is started early, unless that's a risk or no number of jobs could finish it" {
  slow = Group { ..group("slow", 1, 1), flights: [Flight { time: 90s }] }
  expect order([group("quick", 900, 100), slow], 105, max_jobs: 2) == "slow:fits quick:fits"
  expect order([group("quick", 900, 100), slow], 100, max_jobs: 2) == "quick:fits slow:unlikely"
  expect order([group("quick", 900, 100), slow], 80, max_jobs: 9) == "quick:fits slow:unlikely"
}

test "ties keep their order, and nothing is lost when the time is up" {
  expect order([group("a", 0, 1), group("b", 0, 1)], 9) == "a:fits b:fits"
  expect order([group("a", 0, 1), group("b", 0, 1)], -9) == "a:unlikely b:unlikely"
  expect order([], 9) == ""
}

fn named(place: Size, take its: Group) -> Group { Group { ..its, place } }

test "a named group goes first, even if it earns nothing and can't finish" {
  rich = group("rich", 1_000_000, 10, age: 2)
  expect order([rich, named(0, group("sale", 0, 90))], 100) == "sale:fits rich:fits"
  expect order([rich, named(0, group("sale", 0, 500))], 100) == "sale:unlikely rich:unlikely"
}

test "named groups go in the order of their places, and each has the time that's left by then" {
  candidates = [named(7, group("rich", 900, 10)), named(2, group("poor", 1, 95))]
  expect order(candidates, 105) == "poor:fits rich:fits"
  expect order(candidates, 100) == "poor:fits rich:unlikely"
  expect order(candidates, 50) == "poor:unlikely rich:unlikely"
}

test "a group that's named and isn't stale waits for all that are stale" {
  candidates = [
    group("rich", 900, 10),
    named(0, group("sale", 1, 10)),
    group("stale", 50, 10, age: 3),
    named(1, group("stale_sale", 1, 10, age: each(3, none))),
  ]
  expect order(candidates, 100) == "stale_sale:fits stale:fits sale:fits rich:fits"
  expect order(candidates, 25) == "stale_sale:fits stale:fits sale:unlikely rich:unlikely"
  expect order(candidates, 15) == "stale_sale:fits stale:unlikely sale:unlikely rich:unlikely"
}

test "the others compete for the time that a named group leaves" {
  age = each(1, 3)
  candidates = [
    group("hub", 1000, 100, age),
    group("spoke", 200, 10, age),
    named(0, group("sale", 1, 50, age)),
  ]
  expect order(candidates, 176) == "sale:fits spoke:fits hub:fits"
  expect order(candidates, 160) == "sale:fits hub:fits spoke:fits"
  expect order(candidates, 155) == "sale:fits hub:fits spoke:unlikely"
  expect order(candidates, 105) == "sale:fits spoke:fits hub:unlikely"
}

// Each word is a flight's seconds, with a star if it has to run alone.
fn group_of(name: Str, revenue: Int, flights: Str, age: Int = 1) -> Group {
  Group {
    name,
    revenue,
    age,
    flights: flights.words().map(word => {
      seconds = word.trim_suffix("*").to_int() else panic("it's a number")
      Flight { time: 1s * seconds, runs_alone: word.ends_with("*") }
    }),
  }
}

// Returns the group of each flight in turn, with two jobs.
fn turns(candidates: [Group], time_left: Duration, running: [Flight] = []) -> Text {
  ranked = ranking_of(candidates, Budget { time_left, max_jobs: 2 }, running)
  ranked.turns.map(turn => candidates[turn.candidate].name).join(" ")
}

test "others use the wait for a flight that runs alone, unless its far richer group is at risk" {
  (long, killed) = (group_of("L", 1, "8", age: 3), group_of("K", 900, "2*"))
  candidates = [long, killed, group_of("a", 9, "4 4"), group_of("b", 1, "1")]
  expect turns(candidates, 1h) == "L a a b K"
  expect turns(candidates, 11500ms) == "L a a K b"
  expect turns(candidates, 10500ms) == "L K a a b"
}

test "the longer a flight overruns, the more goes on while another waits to run alone" {
  candidates = [group_of("K", 900, "2*"), group_of("a", 9, "20"), group_of("b", 1, "5")]
  (overrun, expected) = each((0s, "K a b"), (5s, "b K a"), (22s, "a b K"))
  hanging = Flight { time: 0s, is_running: true, overrun }
  expect turns(candidates, 23s, [hanging]) == expected
}

test "a hopeless stale group's flight that runs alone goes first, unless that's a risk" {
  candidates = [
    group_of("L", 9, "8", age: 3),
    group_of("K", 1, "1* 99", age: 3),
    group_of("a", 9, "1"),
  ]
  expect turns(candidates, 10s) == "K L K a"
  expect turns(candidates, 9s) == "L K K a"
}

type Small = Int where 0 <= it <= 9
data Drawn { revenue: Small, seconds: Small, is_stale: Bool }

test "behind a named group, the same others fit as on a night that's so much shorter" (
  drawn: List<Drawn>,
  sale_seconds: Small,
  seconds_left: Small,
) {
  var others = List<Group>()
  for index, its in drawn {
    others.push(group("{index}", its.revenue, its.seconds, age: if its.is_stale { 3 } else { 1 }))
  }

  sale = named(0, group("sale", 1, sale_seconds, age: 3))
  (head, rest) = order(others + [sale], sale_seconds + 3 * seconds_left).cut(' ')
  expect head.starts_with("sale:")
  expect (rest else "").words().list().sorted()
    == order(others, 3 * seconds_left).words().list().sorted()
}
