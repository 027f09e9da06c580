// Proposes the most valuable sets of groups whose queued work fits in a given time.
//
// Taking the best worth per second isn't enough, since one small group can then crowd out a hub
// that's worth far more. So every combination of the most valuable groups is tried, and only the
// room that each one leaves is filled in that way. The first choice falls short of the best
// possible by no more than the worth of one of the lesser groups.
import ./candidate { Candidate }

const groups_combined = 10

// A group is known by its position in `candidates`.
data Choice { groups: List<Int> = [], worth: F64 = 0.0, room: Duration }

// Returns up to `count` choices from `among`, with the best first. Each has its groups in order.
pub fn best_choices(
  candidates: [Candidate],
  among: [Int],
  room: Duration,
  count: Size,
) -> List<List<Int>> {
  var richest = among.filter(group => candidates[group].queued_work <= room)
  richest.sort_by(group => -candidates[group].worth)
  var lesser = richest.split_off(min(groups_combined, richest.size))
  lesser.sort_by(group => -candidates[group].rate(candidates[group].queued_work))

  var combinations: List<Choice> = [Choice { room }]
  for group in richest {
    combinations.append(combinations.filter_map(choice => {
      var larger = copy choice
      if larger.add_if_it_fits(group, candidates[group]) { larger } else { none }
    }))
  }

  // Only the best are kept once they're filled, since there may be very many lesser groups.
  var ranked = combinations.map(choice => (choice.filled(lesser, candidates).merit(), choice))
  ranked.sort_with((a, b) => a.0 > b.0)
  ranked.first_items(count).map(((_, choice)) => choice.filled(lesser, candidates).groups.sorted())
}

fn Choice.filled(self, lesser: [Int], candidates: [Candidate]) -> Choice {
  var choice = copy self
  for group in lesser { _ = choice.add_if_it_fits(group, candidates[group]) }
  choice
}

// Of equally valuable choices, prefer the one that finishes more, and then the quicker one.
fn Choice.merit(self) -> (F64, Int, Duration) { (@worth, @groups.size, @room) }

fn Choice.add_if_it_fits(edit self, group: Int, candidate: Candidate) -> Bool {
  if candidate.queued_work > @room { return false }
  @groups.push(group)
  @worth += candidate.worth
  @room -= candidate.queued_work
  true
}
