// Builds orders for a contest's groups, and tries them on the timetable.
part of contest

// An order is a list of parts. A part is a group's flights that run alone, or its others, and the
// two needn't be next to each other.
data Part { group: Int, runs_alone: Bool }

// Returns each of the order's groups once, sorted.
fn groups_in(order: [Part]) -> List<Int> {
  var groups = order.map(part => part.group).sorted()
  groups.dedup()
  groups
}

fn permutations(groups: [Int]) -> List<List<Int>> {
  if groups.is_empty() { return [[]] }
  groups.flat_map(first => {
    permutations(groups.filter(group => group != first)).map(rest => [first] + rest)
  })
}

// Returns the groups one after another, each with its flights that run alone first.
fn Contest.group_by_group(self, groups: [Int]) -> List<Part> {
  var parts = List<Part>()
  for group in groups {
    flights = @candidates[group].flights
    if flights.any(flight => flight.runs_alone) { parts.push(Part { group, runs_alone: true }) }
    if flights.any(flight => not flight.runs_alone) {
      parts.push(Part { group, runs_alone: false })
    }
  }

  parts
}

// Returns the groups with all of their flights that run alone at the front.
fn Contest.alone_first(self, groups: [Int]) -> List<Part> {
  @group_by_group(groups).sorted_by(part => not part.runs_alone)
}

// Returns the groups with all of their flights that run alone at the back.
fn Contest.alone_last(self, groups: [Int]) -> List<Part> {
  @group_by_group(groups).sorted_by(part => part.runs_alone)
}

// A flight that runs alone waits for all that are running, and any of those may hang. So it goes
// first if there are none, and otherwise last, unless groups that can't go before it would then
// wait.
fn Contest.alone_first_or_last(self, groups: [Int]) -> List<Part> {
  if @is_last and @ahead.is_shared() { @alone_last(groups) } else { @alone_first(groups) }
}

// The groups that weren't chosen get any time that's left, since the estimates may be wrong.
fn Contest.with_unchosen(self, chosen: [Part], unchosen: [Int]) -> List<Part> {
  if @is_last { return chosen + @alone_last(unchosen) }

  // Later groups have to wait for these groups' flights that run alone. So those go as early as is
  // safe.
  parts = @alone_first(unchosen)
  alone = parts.count(part => part.runs_alone)
  early = parts[..alone] + chosen
  if @has_risk(@ends(early)[alone..]) { chosen + parts } else { early + parts[alone..] }
}

// Adds the part's flights that aren't running yet, and returns when the part ends.
fn Contest.add(
  self,
  part: Part,
  edit timetable: Timetable,
  on_start: fn(Int, Duration) = ignore_start,
) -> Duration {
  candidate = @candidates[part.group]
  var end = candidate.earliest_end
  for position, flight in candidate.flights {
    if flight.runs_alone != part.runs_alone or flight.is_running { continue }
    start = timetable.add(flight, candidate.worth)
    on_start(position, start)
    end = max(end, start + flight.time)
  }

  @hold_back_if_at_risk(part.group, end, edit timetable)
  end
}

fn ignore_start(_flight: Int, _start: Duration) {}

// Returns when each part of the order would end.
fn Contest.ends(self, order: [Part]) -> List<Duration> {
  var timetable = copy @ahead
  order.map(part => @add(part, edit timetable))
}

fn Contest.is_in_time(self, end: Duration) -> Bool { end <= @ahead.budget.time_left }

// Leaves out each group that would end too late, so that it takes no time from those behind it.
fn Contest.those_in_time(self, order: [Part]) -> List<Part> {
  var timetable = copy @ahead, late = Set<Int>()
  for part in order {
    if late.has(part.group) { continue }
    var with_part = copy timetable
    if @is_in_time(@add(part, edit with_part)) {
      timetable = with_part
    } else {
      late.add(part.group)
    }
  }

  order.filter(part => not late.has(part.group))
}
