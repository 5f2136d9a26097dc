import ./samples { design }
import ./wall { Design }

fn state_with(designs: [Design]) -> State {
  var state = State {}
  for next in designs {
    _ = state.wall.hang(next) catch e { panic("{e}") }
  }

  state
}

fn broken_rule(before: [Design], after: [Design]) -> Text {
  var tx = saved_state.fake_tx("", Moment.epoch())
  saved_state.run_rules(state_with(before), state_with(after), edit tx)
  if tx.broken_rule is some(rule) { "{rule}" } else { "none" }
}

test "a change may add a picture, but not turn a tile or alter a picture" {
  (first, second) = (design("#", "A1", 0), design("#", "Y13", 30))
  expect broken_rule([first], [first, second]) == "none"
  expect broken_rule([first], [second]).contains("never turned")
  expect broken_rule([first], []).contains("never turned")
  expect broken_rule([first], [Design { ..first, title: "Mine now" }]).contains("never changed")
}
