import ./samples { Attempt, Few, design }

test "a proposal marks what's fresh, shared, lacking, dark and stray" {
  var mosaic = Wall()
  _ = mosaic.hang(design("#.#", "K7", 12))
  next = design("##.#.", "K7", 12)
  expect at(mosaic, next.frame, next.vantage).draw() == "=X?#.\n"
}

test "a drawing is moved clear of an earlier picture that has the same vantage" {
  var mosaic = Wall()
  first = design("#.#/.#.", "A1", 12, left: 55, top: 6)  // The second picture's home.
  _ = mosaic.hang(first)

  moved = anywhere(mosaic, design("##/..", "A1", 12).frame.drawing, first.vantage)
  expect moved.draw() == "#=\n..\n" and moved.frame.left == 54 and moved.frame.top == 6
}

test "the first picture goes top left, and the next ones are spread over the wall" {
  var mosaic = Wall(), places = List<(Int, Int)>()
  dot = design("#", "A1", 12)
  for _ in 0..6 {
    frame = anywhere(mosaic, dot.frame.drawing, dot.vantage).frame
    _ = mosaic.hang(wall.Design { ..dot, frame })
    places.push((Int(frame.left), Int(frame.top)))
  }

  expect places == [(0, 0), (56, 7), (38, 14), (20, 2), (2, 9), (59, 17)]
}

test "a proposal foresees just what hanging does" (attempts: [Attempt<Few, Few>; 6]) {
  var mosaic = Wall()
  for attempt in attempts {
    next = design("{attempt.row()}#", attempt.spot(), attempt.second, left: attempt.left)
    proposal = at(mosaic, next.frame, next.vantage)
    before = copy mosaic
    _ = mosaic.hang(next) catch _ {
      expect proposal.count(:lacking) > 0
      continue
    }

    for index, outcome in proposal.outcomes {
      cell = next.frame.cell(index)
      is_lit = not mosaic.patch(cell).glinting_slots(cell, next.vantage.sight()).is_empty()
      expect outcome is not :lacking and is_lit == (outcome is not :dark)
      expect (mosaic.patch(cell).tilts.size > before.patch(cell).tilts.size) == (outcome is :fresh)
    }
  }
}
