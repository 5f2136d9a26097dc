// An artist's drawing, and the cells that it covers on the wall.
import ./optics { Cell }

pub const max_width = 24
pub const max_height = 12

pub type Width = Int where 1 <= it <= max_width
pub type Height = Int where 1 <= it <= max_height

// `ink` is in reading order, and is true for a dot and false for a blank.
pub data Drawing { width: Width, height: Height, ink: List<Bool> }
  where ink.size == width * height and ink.has(true)

pub type Flaw = too_wide | too_tall | strange_mark | no_dots

// `#` is a dot, and `.` or a space is a blank. Short rows are filled out with blanks.
pub fn parse(lines: [Text]) -> Drawing fails Flaw {
  rows = lines.map(line => line.trim_end())
  if rows.any(row => row.bytes.any(mark => mark is not '#' | '.' | ' ')) { fail Flaw.strange_mark }
  if not rows.any(row => row.has('#')) { fail Flaw.no_dots }

  height = Height.of(rows.size) else fail Flaw.too_tall
  width = Width.of(rows.map(row => row.size).max() else 0) else fail Flaw.too_wide
  ink = List.filled_by(width * height, at => rows[at / width].get(at % width) == '#')
  Drawing { width, height, ink }
}

// A drawing at a place on the wall. `left` and `top` count cells from 0.
pub data Frame { drawing: Drawing, left: u8, top: u8 }
  where Int(left) + drawing.width <= optics.columns and Int(top) + drawing.height <= optics.rows

// Returns none if the drawing would stick out.
pub fn Drawing.framed_at(self, left: Int, top: Int) -> Frame? {
  if not (0 <= left <= optics.columns - @width and 0 <= top <= optics.rows - @height) {
    return none
  }

  Frame { drawing: self, left: u8(left), top: u8(top) }
}

// The cell that shows `drawing.ink[at]`.
pub fn Frame.cell(self, at: Int) -> Cell {
  require 0 <= at < @drawing.ink.size
  claim result % optics.columns == @left + at % @drawing.width
  claim result / optics.columns == @top + at / @drawing.width
  claim every cell: Cell { (@place_of(cell) == at) == (cell == result) }

  (@top + at / @drawing.width) * optics.columns + @left + at % @drawing.width
}

pub fn Frame.blank_cells(self) -> List<Cell> {
  claim every cell: Cell { result.has(cell) == @has_blank(cell) }

  var cells = List<Cell>()
  for at, is_dot in @drawing.ink {
    if not is_dot { cells.push(@cell(at)) }
  }

  cells
}

// Which of the drawing's marks falls on a cell, or -1 if the cell is outside the frame.
pub spec fn Frame.place_of(self, cell: Cell) -> Int {
  opaque

  claim -1 <= result < @drawing.ink.size
  claim if result >= 0 {
    (@top + result / @drawing.width) * 72 + @left + result % @drawing.width == cell
  }

  (column, row) = (cell % 72 - @left, cell / 72 - @top)
  is_inside = 0 <= column < @drawing.width and 0 <= row < @drawing.height
  if is_inside { row * @drawing.width + column } else { -1 }
}

pub spec fn Frame.has_dot(self, cell: Cell) -> Bool {
  @place_of(cell) >= 0 and @drawing.ink[@place_of(cell)]
}

pub spec fn Frame.has_blank(self, cell: Cell) -> Bool {
  @place_of(cell) >= 0 and not @drawing.ink[@place_of(cell)]
}

expect parse(["#.", " #  ", ""])
  == Drawing { width: 2, height: 3, ink: [true, false, false, true, false, false] }

expect parse(List.filled(12, "#".repeat(24))).ink.size == 288
expect parse(["#".repeat(25)]) fails Flaw.too_wide
expect parse(List.filled(13, "#")) fails Flaw.too_tall
expect parse(["#é"]) fails Flaw.strange_mark
expect parse([]) fails Flaw.no_dots
expect parse(["..", ""]) fails Flaw.no_dots

test "a frame reaches the wall's last cell, and no further" {
  square = parse(["##", "##"])
  expect square.framed_at(70, 16)?.cell(3) == 1295
  expect square.framed_at(71, 16) is none and square.framed_at(70, 17) is none
  expect square.framed_at(-1, 0) is none and square.framed_at(0, -1) is none
}
