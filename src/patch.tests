import ./samples { spot }

const middle: Cell = 684

fn sight(eye: Str, flame: Str) -> Sight { Sight { eye: spot(eye), flame: spot(flame) } }

test "an empty patch has a tile for any sight" (cell: Cell, any_sight: Sight) {
  var patch = Patch()
  expect patch.add_dot(cell, any_sight) == 0
}

test "two sights share a tile if their angles agree" {
  var patch = Patch()
  expect patch.add_dot(middle, sight("M7", "M7")) == 0
  expect patch.add_dot(middle, sight("K7", "O7")) == 0
  expect patch.add_dot(middle, sight("K7", "M7")) == 1
}

test "a full patch can only share" {
  var patch = Patch()
  for row in [1, 7] {
    for letter in "ADGJMPSVY".chars {
      expect patch.add_dot(middle, sight("{letter}{row}", "{letter}{row}")) is not none
    }
  }

  expect patch.tilts.size == 18
  expect patch.add_dot(middle, sight("M13", "M13")) is none
  expect patch.add_dot(middle, sight("D1", "D1")) == 1
}

test "a dot is aimed off to miss a blank, and refused if it can't be" {
  var patch = Patch()
  patch.add_blank(sight("M7", "M7"))
  expect patch.add_dot(middle, sight("M7", "M7")) is none

  nearby = sight("M7", "N7")
  tile = Tile { cell: middle, slot: 0 }
  expect optics.glints(tile, optics.aim(tile, nearby), sight("M7", "M7"))
  expect patch.add_dot(middle, nearby) == 0
  expect patch.glinting_slots(middle, sight("M7", "M7")).is_empty()
}

test "a freed tile is dark, and a fresh dot takes the first that's free" {
  var patch = Patch()
  sights = ["A1", "G1", "M1", "S1", "Y1", "M13"].map(at => sight(at, at))
  for slot in 0..3 { expect patch.add_dot(middle, sights[slot]) == slot }
  for slot in [2, 0] { patch.free_tile(slot) }
  expect sights[..3].map(each => patch.glinting_slots(middle, each).size) == [0, 1, 0]
  expect sights[3..].map(each => patch.add_dot(middle, each) else -1) == [0, 2, 3]
}

test "a released blank can take a dot, and the cell's other blanks can't" {
  var patch = Patch()
  (released, kept) = (sight("M7", "M7"), sight("A1", "A1"))
  for blank in [released, kept] { patch.add_blank(blank) }
  patch.release_blank(released)
  expect patch.add_dot(middle, kept) is none and patch.add_dot(middle, released) == 0
}
