// Helpers for the tests of several modules.
import ./drawing
import ./hall { Second, Spot }
import ./wall { Design, Remover, Vantage, Wall }

// The artist of every sample.
pub const ann: Remover = Remover { name: "ann", keeper: none }

pub fn spot(name: Str) -> Spot { hall.parse_spot(name) else panic("no such spot") }

// The drawing's rows are separated by slashes.
pub fn design(rows: Str, from: Str, second: Second, left: Int = 30, top: Int = 6) -> Design {
  parsed = drawing.parse(rows.split('/').map(row => "{row}")) catch e { panic("{e}") }
  Design {
    title: "Sample",
    artist: "ann",
    vantage: Vantage { spot: spot(from), second },
    frame: parsed.framed_at(left, top) else panic("it sticks out"),
  }
}

// The copies share all of their tiles, so any number of them fit, up to the limit on pictures.
pub fn hang_copies(edit mosaic: Wall, original: Design, count: Int) {
  for _ in 0..count {
    _ = mosaic.hang(original) catch e { panic("{e}") }
  }
}

// One row of a drawing, as it's typed.
pub fn row_of(ink: [Bool]) -> Text {
  ink.map(is_dot => if is_dot { "#" } else { "." }).join("")
}

// Generated drawings crowd into a few cells and a few spots, so that they meet.
pub type Few = Int where 0 <= it < 4

// A generated drawing, and where to hang it. Each test says which columns and moments to draw from.
pub data Attempt<Left, When> { ink: [Bool; 5], left: Left, across: Few, second: When }

pub fn Attempt.row(self) -> Text { row_of(@ink) }

pub fn Attempt.spot(self) -> Text { "{hall.letter(@across)}5" }
