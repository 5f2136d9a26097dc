import ./samples { design }
import ./wall { Design }

fn state_with(designs: [Design]) -> State {
  var state = State {}
  for next in designs {
    _ = state.wall.hang(next) catch e { panic("{e}") }
  }

  state
}

fn is_allowed(before: [Design], after: [Design]) -> Bool {
  var tx = saved_state.fake_tx("", Moment.epoch())
  saved_state.run_rules(state_with(before), state_with(after), edit tx)
  tx.broken_rule is none
}

test "a change may add a picture, but not turn a tile or alter a picture" {
  (first, second) = (design("#", "A1", 0), design("#", "Y13", 30))
  expect is_allowed([first], [first, second])
  expect not is_allowed([first], [second])
  expect not is_allowed([first], [])
  expect not is_allowed([first], [Design { ..first, title: "Mine now" }])
}
