// The rule about a tenth. A chosen group is at risk if it would miss the deadline with flights a
// tenth slower, and then no group that's worth under half as much goes ahead of it.
//
// There are two ways to get ahead: by coming earlier in the order, and by using the jobs that are
// idle while a flight waits to run alone. `made_safe` rules out the first, and
// `hold_back_if_at_risk` the second.
part of contest

fn Contest.is_at_risk(self, end: Duration) -> Bool { end + end / 10 > @ahead.budget.time_left }

// A group has to be worth this much to go ahead of this one while it's at risk.
fn Contest.worth_to_pass(self, group: Int) -> F64 { @candidates[group].worth / 2.0 }

fn Contest.has_risk(self, ends: [Duration]) -> Bool { ends.any(end => @is_at_risk(end)) }

// Returns an order in which every group ends in time, and none that's at risk is behind one that's
// worth too little. A pass can put other groups at risk, but this ends, since a pass only drops
// groups or moves them behind richer ones.
fn Contest.made_safe(self, take order: List<Part>) -> List<Part> {
  loop {
    previous = replace(edit order, @those_in_time(@moved_behind_risks(order)))
    if order == previous { return order }
  }
}

// Moves each part to just behind the last one that's at risk, and that it isn't worth enough to
// pass. Those that move to one position go richest first, since that may put them at risk too.
fn Contest.moved_behind_risks(self, order: [Part]) -> List<Part> {
  // The worth that it takes to pass the part at each position, and all of the later ones.
  var needed = List.filled(order.size + 1, 0.0)
  for position, end in reverse @ends(order) {
    here = if @is_at_risk(end) { @worth_to_pass(order[position].group) } else { 0.0 }
    needed[position] = max(here, needed[position + 1])
  }

  var moved = List<(Int, F64, Part)>()
  for position, part in order {
    worth = @candidates[part.group].worth
    last_to_follow = needed.partition_point(least => worth < least) - 1
    moved.push((max(position, last_to_follow), -worth, part))
  }

  moved.sorted_by(((position, worth, _)) => (position, worth)).map(((_, _, part)) => part)
}

// `end` is when the part of the group that was just added ends. If that's too late anyway, holding
// others back wouldn't save it.
fn Contest.hold_back_if_at_risk(self, group: Int, end: Duration, edit timetable: Timetable) {
  if @is_at_risk(end) and @is_in_time(end) { timetable.hold_back_below(@worth_to_pass(group)) }
}
