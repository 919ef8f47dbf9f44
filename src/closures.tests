import ./plain_closures { closures_in }

// The lengths are in spells, which are clear and blocked by turns.
fn spells(lengths: [Int]) -> List<Bool> {
  var blocked = List<Bool>()
  for at, length in lengths { blocked.grow_by(length, at % 2 == 1) }
  blocked
}

fn closures_after(lengths: [Int]) -> List<Closure> {
  var timeline = Timeline()
  for is_blocked in spells(lengths) { timeline.add_spell(is_blocked) }
  timeline.closures
}

test "a closure ends when five clear minutes begin, if they're all within the run" {
  expect closures_after([99]).is_empty()
  expect closures_after([2, 4, 29]) == [Closure { from: 20 }]
  expect closures_after([2, 4, 30]) == [Closure { from: 20, until: 60 }]
}

test "a shorter gap is part of the closure, and a street can close again after a longer one" {
  expect closures_after([0, 1, 29, 1, 99]) == [Closure { from: 0, until: 310 }]
  expect closures_after([0, 1, 30, 1]) == [Closure { from: 0, until: 10 }, Closure { from: 310 }]
}

test "closures match a plain version's" (draws: List<u8>) {
  lengths = draws.map(draw => [0, 1, 2, 14, 29, 30, 31, 70][draw % 8])
  expect closures_after(lengths) == closures_in(spells(lengths))
}
