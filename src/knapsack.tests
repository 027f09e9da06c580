fn items_of(pairs: [(u8, u8)]) -> List<Item> {
  pairs.map(((value, seconds)) => Item { value: F64(value), work: 1s * seconds })
}

fn best_possible(items: [Item], room: Duration) -> F64 {
  first = items.first() else return 0.0
  without = best_possible(items[1..], room)
  if first.work > room { return without }
  max(without, first.value + best_possible(items[1..], room - first.work))
}

fn choose(items: [Item], room: Duration) -> Set<Size> { Set.of(best_choices(items, room, 1)[0]) }

test "the other choices follow in order of value" {
  expect best_choices(items_of([(2, 1), (3, 1), (4, 1)]), 2s, 4) == [[1, 2], [0, 2], [0, 1], [2]]
}

test "a small item with a better rate doesn't crowd out a far more valuable one" {
  expect choose(items_of([(2, 1), (100, 100)]), 100s).keys() == [1]
}

test "a tie goes to the quicker item, and spare room to one that's worth nothing" {
  expect choose(items_of([(5, 10), (5, 20), (0, 2)]), 25s) == Set.of([0, 2])
}

test "nothing is chosen once the time has gone" {
  expect choose(items_of([(1, 0), (1, 1)]), -1s).is_empty()
}

test "the choice fits, and is the best or within one lesser item of it" (
  pairs: [(u8, u8); 14],
  count: u8,
  seconds: u16,
) {
  items = items_of(pairs[..Int(count) % 15])
  room = 1s * (seconds % 1500)
  chosen = choose(items, room).map(position => items[position])
  expect chosen.sum(item => item.work) <= room

  allowance = items.sorted_by(item => -item.value).get(10)?.value else 0.0
  expect chosen.sum(item => item.value) + allowance >= best_possible(items, room)
}
