// Helpers for the tests of several modules.
import ./drawing
import ./hall { Second, Spot }
import ./wall { Design, Remover, Vantage }

// The artist of every sample.
pub const ann: Remover = Remover { name: "ann", keeper: none }

pub fn spot(name: Str) -> Spot { hall.parse_spot(name) else panic("no such spot") }

// The drawing's rows are separated by slashes.
pub fn design(rows: Str, from: Str, second: Second, left: Int = 30, top: Int = 6) -> Design {
  sketch = drawing.parse(rows.split('/').map(row => "{row}")) catch e { panic("{e}") }
  Design {
    title: "Sample",
    artist: "ann",
    vantage: Vantage { spot: spot(from), second },
    frame: sketch.framed_at(left, top) else panic("it sticks out"),
  }
}
