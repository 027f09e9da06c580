// Decides the order in which the unfinished groups are attempted.
import ./contest { Rival }
import ./knapsack { Item }
import ./timetable { Budget, Flight, Timetable }

pub data Candidate {
  group: Text,
  revenue: F64,
  // How many days old its figures will be if it isn't finished, or none if a flight has no figure.
  age: Int?,
  flights: List<Flight>,  // Those that it still needs, in the order to attempt them.
  // Where it comes among the groups that were named with --first, if it's one of them.
  place: Size? = none,
}

// A group that's unlikely to finish still gets any time that's left, since the estimates may be
// wrong.
pub type Outlook = fits | unlikely

// `turn` orders the groups that neither staleness nor a name sets apart.
pub data Ranked { candidate: Candidate, outlook: Outlook, turn: Int }

pub fn Candidate.is_stale(self, stale_after: Int) -> Bool {
  claim result == (@age is none or (@age is some(days) and days >= stale_after))

  (@age else stale_after) >= stale_after
}

// Whether a group with this place would be ahead of one with the other, if neither were stale.
pub spec fn is_ahead(place: Int?, other: Int?) -> Bool {
  place is some(its) and (other is none or (other is some(others) and its < others))
}

// `running` has the flights that are running now.
pub fn rank(candidates: [Candidate], stale_after: Int, running: Timetable) -> List<Ranked> {
  // Groups that have reached the staleness limit come before all others, whatever their revenue.
  claim every later in 0..result.size, earlier in 0..later {
    if result[later].candidate.is_stale(stale_after) {
      result[earlier].candidate.is_stale(stale_after)
    }
  }

  // Apart from that, named groups come first, in the order of their places.
  claim every later in 0..result.size, earlier in 0..later {
    if is_ahead(result[later].candidate.place, result[earlier].candidate.place) {
      result[earlier].candidate.is_stale(stale_after)
        and not result[later].candidate.is_stale(stale_after)
    }
  }

  // No group is dropped or altered, however little it's worth.
  claim result.size == candidates.size
  claim every candidate in candidates {
    result.any(ranked => identical(ranked.candidate, candidate))
  }

  claim every ranked in result {
    candidates.any(candidate => identical(ranked.candidate, candidate))
  }

  turns = turns_of(candidates, stale_after, running)
  var all = List.filled_by(candidates.size, i => {
    Ranked { candidate: candidates[i], outlook: turns[i].0, turn: turns[i].1 }
  })

  all.sort_by(ranked => (ranked.candidate.standing(stale_after), ranked.turn))
  all
}

// A group with a lower standing always goes first.
fn Candidate.standing(self, stale_after: Int) -> (Bool, Bool, Int) {
  (not @is_stale(stale_after), @place is none, @place else 0)
}

// Finishing a group is worth more the more revenue it carries, and the older its figures are.
fn Candidate.worth(self, stale_after: Int) -> F64 { @revenue * F64(max(@age else stale_after, 1)) }

// The stale groups have all of the time, and the others what they leave. Of each kind, the named
// ones take what they need in turn, and the rest compete.
fn turns_of(candidates: [Candidate], stale_after: Int, running: Timetable) -> List<(Outlook, Int)> {
  budget = running.budget
  var timetable = copy running, turns = List.filled(candidates.size, (Outlook.unlikely, 0))
  for positions in tiers_of(candidates, stale_after, budget) {
    rivals = positions.map(position => {
      Rival.new(candidates[position].worth(stale_after), candidates[position].flights, budget)
    })

    chosen = contest.choose(rivals, timetable)
    is_chosen = Set.of(chosen)
    others = List.filled_by(rivals.size, group => group).filter(group => not is_chosen.has(group))
    for turn, group in chosen + others {
      _ = rivals[group].add_to(edit timetable)
      turns[positions[group]] = (if is_chosen.has(group) { :fits } else { :unlikely }, turn)
    }
  }

  turns
}

// Returns the positions of the groups that compete with each other, which for a named one is just
// itself. Those that are worth the most for their work come first.
fn tiers_of(candidates: [Candidate], stale_after: Int, budget: Budget) -> List<List<Int>> {
  rates = candidates.map(candidate => {
    work = candidate.flights.sum(flight => flight.work(budget))
    Item { value: candidate.worth(stale_after), work }.value_per_second()
  })

  positions = List
    .filled_by(candidates.size, position => position)
    .sorted_by(position => (candidates[position].standing(stale_after), -rates[position]))
  positions.chunks_by(position => candidates[position].standing(stale_after)).map(tier => copy tier)
}
