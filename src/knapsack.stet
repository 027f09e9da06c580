// Chooses the most valuable work that fits in a given time.
//
// Taking the best value per second isn't enough, since one small group can then crowd out a hub
// that's worth far more. So every combination of the most valuable items is tried, and only the
// room that each one leaves is filled in that way. The result falls short of the best possible by
// no more than the value of one of the lesser items.

pub data Item { value: F64, work: Duration }

const searched_items = 10

pub fn Item.value_per_second(self) -> F64 {
  if @work <= 0s { F64.infinity() } else { @value / @work.float_seconds() }
}

data Choice { positions: List<Size> = [], value: F64 = 0.0, room: Duration }

// Returns the positions of the chosen items.
pub fn choose(items: [Item], room: Duration) -> Set<Size> {
  var positions = List<Size>()
  for position, item in items {
    if item.work <= room { positions.push(position) }
  }

  if positions.sum(position => items[position].work) <= room { return Set.of(positions) }

  positions.sort_by(position => -items[position].value)
  var lesser = positions.split_off(min(searched_items, positions.size))
  lesser.sort_by(position => -items[position].value_per_second())

  var combinations: List<Choice> = [Choice { room }]
  for position in positions {
    combinations.append(combinations.filter_map(choice => {
      var larger = copy choice
      if larger.add_if_it_fits(position, items[position]) { larger } else { none }
    }))
  }

  var best = Choice { room }
  for combination in take combinations {
    var choice = combination
    for position in lesser { _ = choice.add_if_it_fits(position, items[position]) }
    if choice.merit() > best.merit() { best = choice }
  }

  Set.of(best.positions)
}

// Of equally valuable choices, prefer the one that finishes more, and then the quicker one.
fn Choice.merit(self) -> (F64, Int, Duration) { (@value, @positions.size, @room) }

fn Choice.add_if_it_fits(edit self, position: Size, item: Item) -> Bool {
  if item.work > @room { return false }
  @positions.push(position)
  @value += item.value
  @room -= item.work
  true
}
