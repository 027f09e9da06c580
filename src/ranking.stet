// Decides the order in which the unfinished groups' flights are attempted.
import ./contest { Decision, Rival }
import ./knapsack { Item }
import ./timetable { Budget, Flight, Timetable }

pub data Candidate {
  group: Text,
  revenue: F64,
  // How many days old its figures will be if it isn't finished, or none if a flight has no figure.
  age: Int?,
  flights: List<Flight>,  // Those that it still needs, in its own order.
  // Where it comes among the groups that were named with --first, if it's one of them.
  place: Size? = none,
}

// The position of a candidate, and of one of its flights.
pub data Turn { candidate: Size, flight: Size }

// `is_chosen` says of each candidate whether the plan counts on finishing it.
pub data Ranking { turns: List<Turn>, is_chosen: List<Bool> }

pub fn Candidate.is_stale(self, stale_after: Int) -> Bool {
  claim result == (@age is none or (@age is some(days) and days >= stale_after))

  (@age else stale_after) >= stale_after
}

// Whether a group with this place would be ahead of one with the other, if neither were stale.
pub spec fn is_ahead(place: Int?, other: Int?) -> Bool {
  place is some(its) and (other is none or (other is some(others) and its < others))
}

// `running` has the flights that are running now.
pub fn rank(candidates: [Candidate], stale_after: Int, running: Timetable) -> Ranking {
  // Every flight of every group has one turn, however little the group is worth, and no other has.
  claim result.turns.size == candidates.sum(candidate => candidate.flights.size)
  claim every turn in result.turns {
    candidates.get(turn.candidate) is some(candidate) and turn.flight < candidate.flights.size
  }

  claim every position in 0..candidates.size, flight in 0..candidates[position].flights.size {
    any turn in result.turns { turn.candidate == position and turn.flight == flight }
  }

  // Groups that have reached the staleness limit come before all others, whatever their revenue.
  claim every later in 0..result.turns.size, earlier in 0..later {
    if candidates[result.turns[later].candidate].is_stale(stale_after) {
      candidates[result.turns[earlier].candidate].is_stale(stale_after)
    }
  }

  // Apart from that, named groups come first, in the order of their places.
  claim every later in 0..result.turns.size, earlier in 0..later {
    behind = candidates[result.turns[later].candidate]
    ahead = candidates[result.turns[earlier].candidate]
    if is_ahead(behind.place, ahead.place) {
      ahead.is_stale(stale_after) and not behind.is_stale(stale_after)
    }
  }

  decisions = decisions_for(candidates, stale_after, running)
  var turns = List<Turn>()
  for position, candidate in candidates {
    for flight in 0..candidate.flights.size { turns.push(Turn { candidate: position, flight }) }
  }

  turns.sort_by(turn => {
    (candidates[turn.candidate].standing(stale_after), decisions[turn.candidate].slots[turn.flight])
  })

  Ranking { turns, is_chosen: decisions.map(decision => decision.is_chosen) }
}

// A group with a lower standing always goes first.
fn Candidate.standing(self, stale_after: Int) -> (Bool, Bool, Int) {
  (not @is_stale(stale_after), @place is none, @place else 0)
}

// Finishing a group is worth more the more revenue it carries, and the older its figures are.
fn Candidate.worth(self, stale_after: Int) -> F64 { @revenue * F64(max(@age else stale_after, 1)) }

// The stale groups have all of the time, and the others what they leave. Of each kind, the named
// ones take what they need in turn, and the rest compete.
fn decisions_for(candidates: [Candidate], stale_after: Int, running: Timetable) -> List<Decision> {
  budget = running.budget
  tiers = tiers_of(candidates, stale_after, budget)
  var timetable = copy running
  var decisions = List.filled(candidates.size, Decision { is_chosen: false, slots: [] })
  for tier, positions in tiers {
    rivals = positions.map(position => {
      Rival.new(candidates[position].worth(stale_after), candidates[position].flights, budget)
    })

    for rival, decision in take contest.settle(rivals, edit timetable, tier == tiers.size - 1) {
      decisions[positions[rival]] = decision
    }
  }

  decisions
}

// Returns the positions of the groups that compete with each other, which for a named one is just
// itself. Those that are worth the most for their work come first.
fn tiers_of(candidates: [Candidate], stale_after: Int, budget: Budget) -> List<List<Int>> {
  rates = candidates.map(candidate => {
    work = candidate.flights.sum(flight => flight.work(budget))
    Item { value: candidate.worth(stale_after), work }.value_per_second()
  })

  positions = List
    .filled_by(candidates.size, position => position)
    .sorted_by(position => (candidates[position].standing(stale_after), -rates[position]))
  positions.chunks_by(position => candidates[position].standing(stale_after)).map(tier => copy tier)
}
