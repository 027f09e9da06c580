// Decides the order in which the unfinished groups are attempted.
import ./knapsack { Item }

pub data Candidate {
  group: Text,
  revenue: F64,
  // How many days old its figures will be if it isn't finished, or none if a flight has no figure.
  age: Int?,
  // Estimates of the work that's left, of how much of it could come before the deadline, and of how
  // long it takes even with all of the jobs.
  work: Duration,
  work_by_deadline: Duration,
  span: Duration,
  // Where it comes among the groups that were named with --first, if it's one of them.
  place: Size? = none,
}

pub data Budget { time_left: Duration, max_jobs: Int } where max_jobs >= 1

// Groups that weren't named are attempted in this order. One that's unlikely to finish still gets
// any time that's left at the end, since the estimates may be wrong.
pub type Outlook =
  | urgent  // It needs so long that it would miss the deadline if it went last.
  | fits
  | unlikely

pub data Ranked { candidate: Candidate, outlook: Outlook }

pub fn Candidate.is_stale(self, stale_after: Int) -> Bool {
  claim result == (@age is none or (@age is some(days) and days >= stale_after))

  (@age else stale_after) >= stale_after
}

// Whether a group with this place would be ahead of one with the other, if neither were stale.
pub spec fn is_ahead(place: Int?, other: Int?) -> Bool {
  place is some(its) and (other is none or (other is some(others) and its < others))
}

pub fn rank(candidates: [Candidate], stale_after: Int, budget: Budget) -> List<Ranked> {
  // Groups that have reached the staleness limit come before all others, whatever their revenue.
  claim every later in 0..result.size, earlier in 0..later {
    if result[later].candidate.is_stale(stale_after) {
      result[earlier].candidate.is_stale(stale_after)
    }
  }

  // Apart from that, named groups come first, in the order of their places.
  claim every later in 0..result.size, earlier in 0..later {
    if is_ahead(result[later].candidate.place, result[earlier].candidate.place) {
      result[earlier].candidate.is_stale(stale_after)
        and not result[later].candidate.is_stale(stale_after)
    }
  }

  // No group is dropped or altered, however little it's worth.
  claim result.size == candidates.size
  claim every candidate in candidates {
    result.any(ranked => identical(ranked.candidate, candidate))
  }

  claim every ranked in result {
    candidates.any(candidate => identical(ranked.candidate, candidate))
  }

  outlooks = outlooks_of(candidates, stale_after, budget)
  var all =
    List.filled_by(candidates.size, i => Ranked { candidate: candidates[i], outlook: outlooks[i] })
  all.sort_by(ranked => -ranked.candidate.item(stale_after).value_per_second())
  all.sort_by(ranked => {
    place = ranked.candidate.place
    (not ranked.candidate.is_stale(stale_after), place is none, place else 0, Int(ranked.outlook))
  })

  all
}

// Finishing a group is worth more the more revenue it carries, and the older its figures are.
fn Candidate.item(self, stale_after: Int) -> Item {
  Item { value: @revenue * F64(max(@age else stale_after, 1)), work: @work }
}

// The stale groups have all of the time, and the others what they leave. Of each kind, the named
// ones take what they need in turn, and the rest compete.
fn outlooks_of(candidates: [Candidate], stale_after: Int, budget: Budget) -> List<Outlook> {
  var outlooks = List.filled(candidates.size, Outlook.unlikely)
  var room = budget.time_left * budget.max_jobs
  for is_stale in [true, false] {
    var named = List<(Size, Size)>(), rivals = List<Size>(), unnamed_work = 0s
    for position, candidate in candidates {
      if candidate.is_stale(stale_after) != is_stale { continue }
      if candidate.place is some(place) {
        named.push((place, position))
      } else {
        unnamed_work += candidate.work_by_deadline
        if candidate.span <= budget.time_left { rivals.push(position) }
      }
    }

    for (_, position) in named.sorted() {
      candidate = candidates[position]
      room -= candidate.work_by_deadline
      if room >= 0s and candidate.span <= budget.time_left { outlooks[position] = :fits }
    }

    items = rivals.map(position => candidates[position].item(stale_after))
    chosen = knapsack.choose(items, room).map(index => rivals[index])
    spare = room - chosen.sum(position => candidates[position].work)
    for position in chosen {
      candidate = candidates[position]
      time_if_last = (spare + candidate.work) / budget.max_jobs
      outlooks[position] = if candidate.span > time_if_last { :urgent } else { :fits }
    }

    room -= unnamed_work
  }

  outlooks
}
