import ./hall

const middle: Cell = 684

fn sight(eye: Str, flame: Str) -> Sight {
  Sight {
    eye: hall.parse_spot(eye) else panic("no such spot"),
    flame: hall.parse_spot(flame) else panic("no such spot"),
  }
}

test "an empty patch has a tile for any sight" (cell: Cell, any_sight: Sight) {
  var patch = Patch()
  expect patch.add_dot(cell, any_sight) == 0
}

test "two sights share a tile if their angles agree" {
  var patch = Patch()
  expect patch.add_dot(middle, sight("M7", "M7")) == 0
  expect patch.add_dot(middle, sight("K7", "O7")) == 0
  expect patch.add_dot(middle, sight("K7", "M7")) == 1
}

test "a full patch can only share" {
  var patch = Patch()
  for row in [1, 7] {
    for letter in "ADGJMPSVY".chars {
      expect patch.add_dot(middle, sight("{letter}{row}", "{letter}{row}")) is not none
    }
  }

  expect patch.tilts.size == 18
  expect patch.add_dot(middle, sight("M13", "M13")) is none
  expect patch.add_dot(middle, sight("D1", "D1")) == 1
}

test "a dot is aimed off to miss a blank, and refused if it can't be" {
  var patch = Patch()
  patch.add_blank(sight("M7", "M7"))
  expect patch.add_dot(middle, sight("M7", "M7")) is none

  nearby = sight("M7", "N7")
  tile = Tile { cell: middle, slot: 0 }
  expect optics.glints(tile, optics.aim(tile, nearby), sight("M7", "M7"))
  expect patch.add_dot(middle, nearby) == 0
  expect patch.glinting_slots(middle, sight("M7", "M7")).is_empty()
}
