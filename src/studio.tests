import ./samples { design }

fn sketch_of(work: Design) -> Sketch { Sketch { title: work.title, drawing: work.frame.drawing } }

fn wall_of_dots(count: Int) -> Wall {
  var mosaic = Wall()
  for _ in 0..count {
    _ = mosaic.hang(design("#", "K7", 12)) catch e { panic("{e}") }
  }

  mosaic
}

test "a preview offers the thousandth picture a place, and not the next" {
  dot = design("#", "K7", 12)
  placement = Placement { vantage: dot.vantage, corner: none }
  expect preview(wall_of_dots(999), sketch_of(dot), placement).contains("To hang it for good")
  expect preview(wall_of_dots(1_000), sketch_of(dot), placement)
    .ends_with("It would be refused: the wall holds 1000 pictures already.\n")
}
