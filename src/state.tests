import ./samples { design }
import ./wall { Design }

fn state_with(designs: [Design]) -> State {
  var state = State {}
  for next in designs {
    _ = state.wall.hang(next) catch e { panic("{e}") }
  }

  state
}

fn rule_broken_between(before: State, after: State) -> Text {
  var tx = saved_state.fake_tx("", Moment.epoch())
  saved_state.run_rules(before, after, edit tx)
  if tx.broken_rule is some(rule) { "{rule}" } else { "none" }
}

fn broken_rule(before: [Design], after: [Design]) -> Text {
  rule_broken_between(state_with(before), state_with(after))
}

test "a change may add a picture, but not turn a tile or alter a picture" {
  (first, second) = (design("#", "A1", 0), design("#", "Y13", 30))
  expect broken_rule([first], [first, second]) == "none"
  expect broken_rule([first], [second]).contains("never turned")
  expect broken_rule([first], []).contains("never turned")
  expect broken_rule([first], [Design { ..first, title: "Mine now" }]).contains("never changed")
}

test "a change may reserve more blanks and tilt a tile in one, but not give one up or light it" {
  first = design("#.", "H7", 10)
  expect broken_rule([first], [first, design("#.", "A1", 0), design("##", "Y13", 30)]) == "none"
  expect broken_rule([first], [design("#", "H7", 10), design("#.", "A1", 0)]).contains("given up")

  // Hung in this order, the dot comes before the blank, so both are accepted.
  dot = design("#", "H7", 10, left: 31)
  expect broken_rule([dot], [dot, first]) == "none"
  expect broken_rule([first], [dot, first]).contains("given up or lit")
}

fn state_after_visit(name: Str, key: Str, found: Int) -> State {
  var state = State {}
  guest = guests.Name.of(name) else panic("not a name")
  _ = state.guest_book.sign(guest, key)
  state.finds.record(found, guest, Moment.epoch())
  state
}

test "a change may add a guest and a find, but not lose either" {
  before = state_after_visit("ann", "key", 1)
  expect rule_broken_between(State {}, before) == "none"
  expect rule_broken_between(before, state_after_visit("ann", "key", 2)).contains("a find is never")
  expect rule_broken_between(before, state_after_visit("ann", "other", 1)).contains("its key")
}
