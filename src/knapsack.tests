import ./timetable { Budget, Flight }

// Each pair is a group's worth, and the seconds that its one flight takes.
fn candidates_of(pairs: [(u8, u8)]) -> List<Candidate> {
  budget = Budget { time_left: 1h, max_jobs: 1 }
  pairs.map(((worth, seconds)) => {
    Candidate.new(
      "",
      F64(worth),
      age: 1,
      place: none,
      flights: [Flight { time: 1s * seconds }],
      stale_after: 3,
      budget: budget,
    )
  })
}

fn best_possible(all: [Candidate], room: Duration) -> F64 {
  first = all.first() else return 0.0
  without = best_possible(all[1..], room)
  if first.work > room { return without }
  max(without, first.worth + best_possible(all[1..], room - first.work))
}

fn choices(all: [Candidate], room: Duration, count: Size) -> List<List<Int>> {
  best_choices(all, List.filled_by(all.size, group => Int(group)), room, count)
}

fn choose(all: [Candidate], room: Duration) -> Set<Int> { Set.of(choices(all, room, 1)[0]) }

test "the other choices follow in order of value" {
  expect choices(candidates_of([(2, 1), (3, 1), (4, 1)]), 2s, 4) == [[1, 2], [0, 2], [0, 1], [2]]
}

test "a small group with a better rate doesn't crowd out a far more valuable one" {
  expect choose(candidates_of([(2, 1), (100, 100)]), 100s).keys() == [1]
}

test "a tie goes to the quicker group, and spare room to one that's worth nothing" {
  expect choose(candidates_of([(5, 10), (5, 20), (0, 2)]), 25s) == Set.of([0, 2])
}

test "nothing is chosen once the time has gone" {
  expect choose(candidates_of([(1, 0), (1, 1)]), -1s).is_empty()
}

test "the choice fits, and is the best or within one lesser group of it" (
  pairs: [(u8, u8); 14],
  count: u8,
  seconds: u16,
) {
  all = candidates_of(pairs[..Int(count) % 15])
  room = 1s * (seconds % 1500)
  chosen = choose(all, room).map(group => all[group])
  expect chosen.sum(its => its.work) <= room

  allowance = all.sorted_by(its => -its.worth).get(10)?.worth else 0.0
  expect chosen.sum(its => its.worth) + allowance >= best_possible(all, room)
}
