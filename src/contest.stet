// Chooses among the groups that compete for the same time, and puts the chosen ones in order.
//
// This file has the search. orders.stet builds orders and tries them on the timetable, and
// risk.stet has the rule about a tenth.
part orders, risk

import ./candidate { Candidate }
import ./knapsack
import ./timetable { Timetable }

// The search stops at sets that hold this many flights between them, but not before this many sets.
const flights_searched = 20_000
const min_sets_searched = 4

// A set of up to this many groups is tried in every order.
const max_permuted = 4

// A group is known by its position in `candidates`. `ahead` has the flights that go before them
// all, and `is_last` says that none has to go after them all.
type Contest { candidates: [Candidate], ahead: read Timetable, is_last: Bool }

// When a flight starts, and its part's position, which settles a tie.
pub type Slot = (Duration, Int)

// Whether the plan counts on finishing a group, and a slot for each of its flights.
pub data Decision { is_chosen: Bool, slots: List<Slot> }

// Adds all of the candidates' flights to the timetable, and returns a decision for each. They come
// in their usual order, which is kept if it leaves none at risk and no flight has to run alone.
pub fn settle(candidates: [Candidate], edit timetable: Timetable, is_last: Bool) -> List<Decision> {
  ahead = copy timetable
  contest = Contest { candidates, ahead, is_last }
  chosen = contest.choose()
  var decisions = candidates.map(candidate => {
    Decision { is_chosen: false, slots: List.filled(candidate.flights.size, (0s, 0)) }
  })

  for part in chosen { decisions[part.group].is_chosen = true }
  unchosen = contest.groups().filter(group => not decisions[group].is_chosen)
  for position, part in contest.with_unchosen(chosen, unchosen) {
    edit slots = decisions[part.group].slots
    _ = contest.add(part, edit timetable, (flight, start) => { slots[flight] = (start, position) })
  }

  timetable.hold_back_all()
  decisions
}

// Returns the most valuable groups that were found to end in time together, in their order.
//
// 1. Leave out each group that couldn't finish even if no other competed with it.
// 2. If the rest all end in the usual order with none at risk, there's nothing to choose.
// 3. Have the knapsack propose sets of them, best first, as if the jobs' time were one pool.
// 4. Try each set on the timetable, where flights are whole, and keep as much of it as ends in
//    time. If some of it doesn't, offer the room that this leaves to all of the other groups.
// 5. Stop at the first set that couldn't beat the best order so far, even if all of it fitted.
fn Contest.choose(self) -> List<Part> {
  hopeful = @groups().filter(group => @could_finish_by_itself(group))
  usual = @alone_first_or_last(hopeful)
  if not @has_risk(@ends(usual)) { return usual }

  var best = List<Part>()
  for set in @proposed_sets(hopeful) {
    if @merit(set) <= @merit(groups_in(best)) { break }

    order = @best_order(set)
    best = @better(best, order)
    if groups_in(order).size < set.size { best = @better(best, @refilled(order, hopeful)) }
  }

  best
}

fn Contest.groups(self) -> List<Int> { List.filled_by(@candidates.size, group => group) }

fn Contest.could_finish_by_itself(self, group: Int) -> Bool {
  @ends(@group_by_group([group])).all(end => @is_in_time(end))
}

fn Contest.proposed_sets(self, hopeful: [Int]) -> List<List<Int>> {
  flights = hopeful.sum(group => @candidates[group].flights.size)
  count = max(flights_searched / flights, min_sets_searched)
  knapsack.best_choices(@candidates, hopeful, @ahead.room(), count)
}

// Returns as much of the set as can be made to end in time.
fn Contest.best_order(self, set: [Int]) -> List<Part> {
  longest_first = set.sorted_by(group => -@candidates[group].longest_queued)
  var orders: List<List<Part>> = [@alone_first_or_last(set), @alone_first_or_last(longest_first)]
  orders.push_unique(@alone_first(set))
  if set.size <= max_permuted {
    orders.append(permutations(set).map(groups => @group_by_group(groups)))
  }

  var best = List<Part>()
  for order in take orders {
    best = @better(best, @made_safe(order))
    if groups_in(best).size == set.size { break }
  }

  best
}

// Returns the order, and behind it any of the other hopeful groups that still end in time.
fn Contest.refilled(self, order: [Part], hopeful: [Int]) -> List<Part> {
  kept = Set.of(groups_in(order))
  others = hopeful.filter(group => not kept.has(group))
  @made_safe(@those_in_time(order + @group_by_group(others)))
}

fn Contest.better(self, take order: List<Part>, take other: List<Part>) -> List<Part> {
  if @merit(groups_in(other)) > @merit(groups_in(order)) { other } else { order }
}

// Of equally valuable choices, prefer the one that finishes more, and then the quicker one.
fn Contest.merit(self, groups: [Int]) -> (F64, Int, Duration) {
  worth = groups.sum(group => @candidates[group].worth)
  (worth, groups.size, -groups.sum(group => @candidates[group].queued_work))
}
