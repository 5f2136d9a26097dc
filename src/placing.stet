// Proposes where on the wall a drawing should go, and foresees how it would look. `Wall.hang` has
// the last word.
import ./drawing { Drawing, Frame }
import ./optics { Cell, Sight }
import ./patch { Patch }
import ./wall { Vantage, Wall }

// What would become of one character of a drawing.
pub table Outcome | mark: Str {
  fresh           | "#"  // A dot on a tile of its own.
  shared          | "="  // A dot on an earlier picture's tile.
  lacking         | "X"  // A dot that can't get a tile.
  dark            | "."
  stray           | "?"  // A blank where an earlier picture's tile glints.
}

pub data Proposal { frame: Frame, outcomes: List<Outcome> }

pub fn Proposal.count(self, outcome: Outcome) -> Int { @outcomes.count(each => each == outcome) }

pub fn Proposal.draw(self) -> Text {
  rows = @outcomes.chunks(@frame.drawing.width).map(row => row.map(each => each.mark).join(""))
  rows.join("\n") + "\n"
}

// What a dot would become in each cell of the wall.
fn survey(mosaic: Wall, sight: Sight) -> List<Outcome> {
  claim result.size == optics.cell_count
  claim every cell: Cell { result[cell] == outcome_of(mosaic.patch(cell), cell, sight) }

  List.filled_by(optics.cell_count, cell => outcome_of(mosaic.patch(cell), cell, sight))
}

fn outcome_of(patch: Patch, cell: Cell, sight: Sight) -> Outcome {
  claim never panics

  // A preview's = and ? are in just the cells that would glint for a visitor who looked.
  claim (result is :shared) == patch.shines(cell, sight)

  match patch.offer(cell, sight) {
    some(:turn(_, _)) => :fresh
    some(:share(_)) => :shared
    none => :lacking
  }
}

fn foresee(surveyed: [Outcome], frame: Frame) -> Proposal {
  outcomes = List.filled_by(frame.drawing.ink.size, at => {
    as_dot = surveyed[frame.cell(at)]
    if frame.drawing.ink[at] { as_dot } else if as_dot is :shared { :stray } else { :dark }
  })

  Proposal { frame, outcomes }
}

pub fn at(mosaic: Wall, frame: Frame, vantage: Vantage) -> Proposal {
  foresee(survey(mosaic, vantage.sight()), frame)
}

pub fn anywhere(mosaic: Wall, drawing: Drawing, vantage: Vantage) -> Proposal {
  best_place(survey(mosaic, vantage.sight()), drawing, mosaic.pictures.size())
}

// Tries every place. The best lacks the fewest tiles, and then has the fewest strays. Among those,
// it's the nearest to a home that hops about the wall with the number of pictures that are up,
// which spreads them out.
fn best_place(surveyed: [Outcome], drawing: Drawing, pictures_up: Size) -> Proposal {
  (last_left, last_top) = (optics.columns - drawing.width, optics.rows - drawing.height)

  // Strides of 19 and 5 reach every point of a grid of 25 by 13 before they repeat.
  home_left = last_left * (pictures_up * 19 % 25) / 24
  home_top = last_top * (pictures_up * 5 % 13) / 12

  var ranks = List<(Int, Int, Int, Int, Int)>()
  for top in 0..=last_top {
    for left in 0..=last_left {
      trial = foresee(surveyed, drawing.framed_at(left, top) else panic("it's on the wall"))
      distance = (left - home_left).abs() + 2 * (top - home_top).abs()  // Cells are twice as tall.
      ranks.push((trial.count(:lacking), trial.count(:stray), distance, left, top))
    }
  }

  (_, _, _, left, top) = ranks.min() else panic("the wall is larger than any drawing")
  foresee(surveyed, drawing.framed_at(left, top) else panic("it's on the wall"))
}

// Whether the same cells glint for both sights, and the same cells could take a dot.
pub spec fn offers_agree(one: Wall, sight: Sight, other: Wall, other_sight: Sight) -> Bool {
  every cell: Cell {
    (a, b) = (one.patch(cell), other.patch(cell))
    a.shines(cell, sight) == b.shines(cell, other_sight)
      and (a.offer(cell, sight) is none) == (b.offer(cell, other_sight) is none)
  }
}

pub proof fn surveys_agree(one: Wall, sight: Sight, other: Wall, other_sight: Sight) {
  require offers_agree(one, sight, other, other_sight)
  claim survey(one, sight) == survey(other, other_sight)
}
