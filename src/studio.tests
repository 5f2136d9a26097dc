import ./samples { Attempt, Few, design, hang_copies }

fn sketch_of(work: Design) -> Sketch { Sketch { title: work.title, drawing: work.frame.drawing } }

fn wall_of_dots(count: Int) -> Wall {
  var mosaic = Wall()
  hang_copies(edit mosaic, design("#", "K7", 12), count)
  mosaic
}

test "a preview offers the thousandth picture a place, and not the next" {
  dot = design("#", "K7", 12)
  placement = Placement { vantage: dot.vantage, corner: none }
  expect preview(wall_of_dots(999), sketch_of(dot), placement).contains("To hang it: ")
  expect preview(wall_of_dots(1_000), sketch_of(dot), placement)
    .ends_with("It would be refused: the wall holds 1000 pictures already.\n")
}

fn above_verdict(reply: Str) -> Text { reply.lines()[..reply.lines().size - 1].join("\n") }

test "a preview promises a place just when hanging succeeds" (
  room: Few?,
  attempts: [Attempt<Few?, Few>; 6],
) {
  var mosaic = wall_of_dots(if room is some(left_over) { 1_000 - left_over } else { 0 })
  for attempt in attempts {
    next = design("{attempt.row()}#", attempt.spot(), attempt.second)
    placement = Placement { vantage: next.vantage, corner: attempt.left.map(left => (left, 0)) }
    foreseen = preview(mosaic, sketch_of(next), placement)
    reply = hang_on(edit mosaic, "ann", sketch_of(next), placement) catch refusal { refusal.text }

    expect foreseen.contains("To hang it: ") == reply.contains("Hung as picture")
    expect above_verdict(foreseen) == above_verdict(reply)
  }
}
