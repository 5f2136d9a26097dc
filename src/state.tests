import ./samples { ann, design }
import ./wall { Design }

fn state_with(designs: [Design]) -> State {
  var state = State {}
  for next in designs {
    _ = state.wall.hang(next) catch e { panic("{e}") }
  }

  state
}

fn rule_broken_between(before: State, after: State) -> Text {
  var tx = saved_state.fake_tx("", Moment.epoch())
  saved_state.run_rules(before, after, edit tx)
  if tx.broken_rule is some(rule) { "{rule}" } else { "none" }
}

fn broken_rule(before: [Design], after: [Design]) -> Text {
  rule_broken_between(state_with(before), state_with(after))
}

test "a change may add a picture, but not turn a tile or alter a picture" {
  (first, second) = (design("#", "A1", 0), design("#", "Y13", 30))
  expect broken_rule([first], [first, second]) == "none"
  expect broken_rule([first], [second]).contains("never turned")
  expect broken_rule([first], []).contains("never turned")
  expect broken_rule([first], [Design { ..first, title: "Mine now" }]).contains("never changed")
}

test "a change may reserve more blanks and tilt a tile in one, but not give one up or light it" {
  first = design("#.", "H7", 10)
  expect broken_rule([first], [first, design("#.", "A1", 0), design("##", "Y13", 30)]) == "none"
  expect broken_rule([first], [design("#", "H7", 10), design("#.", "A1", 0)]).contains("given up")

  // Hung in this order, the dot comes before the blank, so both are accepted.
  dot = design("#", "H7", 10, left: 31)
  expect broken_rule([dot], [dot, first]) == "none"
  expect broken_rule([first], [dot, first]).contains("given up or lit")
}

fn state_after_visit(name: Str, key: Str, found: Int) -> State {
  var state = State {}
  guest = guests.Name.of(name) else panic("not a name")
  _ = state.guest_book.sign(guest, key)
  state.finds.record(found, guest, Moment.epoch())
  state
}

test "a change may add a guest and a find, but not lose either" {
  before = state_after_visit("ann", "key", 1)
  expect rule_broken_between(State {}, before) == "none"
  expect rule_broken_between(before, state_after_visit("ann", "key", 2)).contains("a find is never")
  expect rule_broken_between(before, state_after_visit("ann", "other", 1)).contains("its key")
}

// ## Taking down

fn after_taking_down(before: State, numbers: [Int]) -> State {
  var state = copy before
  for number in numbers {
    _ = state.take_down(number, ann) catch e { panic("{e}") }
  }

  state
}

test "a change may take one picture down, but not two" {
  before = state_with(List.filled(3, design("#.#", "H7", 10)) + [design("#.#", "A1", 0)])
  expect rule_broken_between(before, after_taking_down(before, [each(1..=4)])) == "none"
  expect rule_broken_between(before, after_taking_down(before, [1, 2])).contains("lost uncounted")
}

// Takes picture 1 down as if the wall had the `mistaken` pictures, on the same tiles and blanks.
fn rule_broken_by_removal(before: [Design], mistaken: [Design]) -> Text {
  rule_broken_between(state_with(before), after_taking_down(state_with(mistaken), [1]))
}

test "taking a picture down can't free a tile or a blank that it didn't have" {
  (dot, wide) = (design("#", "H7", 10), design("#.", "H7", 10))
  pair = design("##", "H7", 10)
  expect rule_broken_by_removal([dot, pair], [dot, pair]) == "none"
  expect rule_broken_by_removal([dot, pair], [pair, dot]).contains("freed while it's used")
  expect rule_broken_by_removal([dot, wide], [wide, dot]).contains("given up")
}

test "what's spare after a removal leaves out the tiles and blanks that another picture has" {
  (gone, other) = (design("#.#.", "H7", 10), design("#.", "H7", 10))
  before = state_with([gone, other, design("#...", "A1", 0)])
  spare = left_spare(before.wall, after_taking_down(before, [1]).wall)
  expect spare.tiles.keys() == [Tile { cell: gone.frame.cell(2), slot: 0 }]
  expect spare.blanks.keys() == [gone.frame.cell(3)]
}

test "a freed tile may be claimed again, but not so as to light a blank" {
  (gone, other) = (design("#", "A1", 0, left: 31), design("#.", "H7", 10))
  before = after_taking_down(state_with([gone, other]), [1])
  cell = gone.frame.cell(0)
  for (next, is_kept) in [(gone, true), (design("#", "H7", 10, left: 31), false)] {
    var later = Patch()
    _ = later.add_dot(cell, next.vantage.sight())
    later.add_blank(other.vantage.sight())
    expect keeps_tiles(before.wall.patch(cell), later, cell, Spare {})
    expect keeps_blanks(before.wall.patch(cell), later, cell, Spare {}) == is_kept
  }
}

test "a number can't be given again" {
  dot = design("#", "H7", 10)
  emptied = after_taking_down(state_with([dot]), [1])
  expect rule_broken_between(emptied, state_with([dot])).contains("never given twice")
}

test "a picture's finds go with it, and no other find may" {
  var before = state_with(List.filled(2, design("#", "H7", 10)))
  for number in [1, 2] { before.finds.record(number, "bo", Moment.epoch()) }
  var after = after_taking_down(before, [1])
  expect rule_broken_between(before, after) == "none"
  expect [1, 2].map(number => after.finds.is_known_to("bo", number, design("#", "H7", 10)))
    == [false, true]

  after.finds.forget(2)
  expect rule_broken_between(before, after).contains("a find is never")
}
