// Decides the order in which the unfinished groups' flights are attempted.
import ./candidate { Candidate }
import ./contest { Decision }
import ./timetable { Timetable }

// The position of a candidate, and of one of its flights.
pub data Turn { candidate: Size, flight: Size }

// `is_chosen` says of each candidate whether the plan counts on finishing it.
pub data Ranking { turns: List<Turn>, is_chosen: List<Bool> }

// Whether a group with this place would be ahead of one with the other, if neither were stale.
pub spec fn is_ahead(place: Int?, other: Int?) -> Bool {
  place is some(its) and (other is none or (other is some(others) and its < others))
}

// `running` has the flights that are running now.
pub fn rank(candidates: [Candidate], running: Timetable) -> Ranking {
  // Every flight of every group has one turn, however little the group is worth, and no other has.
  claim result.turns.size == candidates.sum(candidate => candidate.flights.size)
  claim every turn in result.turns {
    candidates.get(turn.candidate) is some(candidate) and turn.flight < candidate.flights.size
  }

  claim every position in 0..candidates.size, flight in 0..candidates[position].flights.size {
    any turn in result.turns { turn.candidate == position and turn.flight == flight }
  }

  // Groups that have reached the staleness limit come before all others, whatever their revenue.
  claim every later in 0..result.turns.size, earlier in 0..later {
    if candidates[result.turns[later].candidate].is_stale {
      candidates[result.turns[earlier].candidate].is_stale
    }
  }

  // Apart from that, named groups come first, in the order of their places.
  claim every later in 0..result.turns.size, earlier in 0..later {
    behind = candidates[result.turns[later].candidate]
    ahead = candidates[result.turns[earlier].candidate]
    if is_ahead(behind.place, ahead.place) { ahead.is_stale and not behind.is_stale }
  }

  decisions = decisions_for(candidates, running)
  var turns = List<Turn>()
  for position, candidate in candidates {
    for flight in 0..candidate.flights.size { turns.push(Turn { candidate: position, flight }) }
  }

  turns.sort_by(turn => {
    (standing_of(candidates[turn.candidate]), decisions[turn.candidate].slots[turn.flight])
  })

  Ranking { turns, is_chosen: decisions.map(decision => decision.is_chosen) }
}

// A group with a lower standing always goes first.
fn standing_of(candidate: Candidate) -> (Bool, Bool, Int) {
  (not candidate.is_stale, candidate.place is none, candidate.place else 0)
}

// The stale groups have all of the time, and the others what they leave. Of each kind, the named
// ones take what they need in turn, and the rest compete.
fn decisions_for(candidates: [Candidate], running: Timetable) -> List<Decision> {
  tiers = tiers_of(candidates)
  var timetable = copy running
  var decisions = List.filled(candidates.size, Decision { is_chosen: false, slots: [] })
  for tier, positions in tiers {
    in_tier = positions.map(position => candidates[position])
    is_last = tier == tiers.size - 1
    for index, decision in take contest.settle(in_tier, edit timetable, is_last) {
      decisions[positions[index]] = decision
    }
  }

  decisions
}

// Returns the positions of the groups that compete with each other, which for a named one is just
// itself. Each tier is in the usual order: those that are worth the most for their work come first.
fn tiers_of(candidates: [Candidate]) -> List<List<Int>> {
  keys = candidates.map(candidate => (standing_of(candidate), -candidate.rate(candidate.work)))
  positions =
    List.filled_by(candidates.size, position => position).sorted_by(position => keys[position])
  positions.chunks_by(position => keys[position].0).map(tier => copy tier)
}
