// Where the tiles are, and when one glints. It's all in whole numbers, so that a saved picture
// glints in just the same way on every machine.
part aiming

import ./hall { Spot }

// The wall is a grid of cells, each of which is one character on a player's screen.
pub const columns = 72
pub const rows = 18
pub const cell_count = columns * rows
pub type Cell = Int where 0 <= it < cell_count  // In reading order.

// A cell is 3 tiles wide and 6 high, so that many pictures can each have a dot in it.
const cell_width = 3
const cell_height = 6
pub const tiles_per_cell = cell_width * cell_height
pub type Slot = Int where 0 <= it < tiles_per_cell

pub data Tile { cell: Cell, slot: Slot }

// Lengths are in centimeters. The saved tilts depend on all of these.
const tile_size = 4
const wall_top = 672
const pace = 50
const first_row_distance = 300
const eye_height = 160
const flame_height = 120

// A beam reaches an eye that's within 5 degrees of it. This is the square of that angle's cosine.
const beam_per_10_000 = 9_924

// The way that a tile faces: how far right and up, for each 1,000 out from the wall.
pub type Slope = Int where -5_000 <= it <= 5_000
pub data Tilt { right: Slope, up: Slope }
const out = 1_000

// How a free tile lies.
pub const flat: Tilt = Tilt { right: 0, up: 0 }

// Where a viewer stands, and where a candle burns.
pub data Sight { eye: Spot, flame: Spot }

data Vector { x: Int, y: Int, z: Int }

fn dot(a: Vector, b: Vector) -> Int { a.x * b.x + a.y * b.y + a.z * b.z }

// From the middle of a tile to a point above a spot.
fn ray(tile: Tile, spot: Spot, height: Int) -> Vector {
  claim as_arrow(result) == toward(tile.cell, tile.slot, spot, height)

  tiles_from_left = tile.cell % columns * cell_width + tile.slot % cell_width
  tiles_from_top = tile.cell / columns * cell_height + tile.slot / cell_width
  tile_x = (tiles_from_left - columns * cell_width / 2) * tile_size + tile_size / 2
  tile_y = wall_top - tiles_from_top * tile_size - tile_size / 2
  Vector {
    x: (spot.across - hall.paces_across / 2) * pace - tile_x,
    y: height - tile_y,
    z: first_row_distance + spot.back * pace,
  }
}

// The way that light leaves a mirror that faces along `normal`. It's `dot(normal, normal)` times as
// long as `to_flame`, which saves dividing.
fn reflect(to_flame: Vector, normal: Vector) -> Vector {
  claim as_arrow(result) == mirrored(as_arrow(to_flame), as_arrow(normal))

  along = 2 * dot(to_flame, normal)
  square = dot(normal, normal)
  Vector {
    x: along * normal.x - square * to_flame.x,
    y: along * normal.y - square * to_flame.y,
    z: along * normal.z - square * to_flame.z,
  }
}

pub fn glints(tile: Tile, tilt: Tilt, sight: Sight) -> Bool {
  claim result == reflects(tile.cell, tile.slot, tilt, sight)
  claim never panics

  normal = Vector { x: tilt.right, y: tilt.up, z: out }
  to_flame = ray(tile, sight.flame, flame_height)
  to_eye = ray(tile, sight.eye, eye_height)
  if dot(to_flame, normal) <= 0 { return false }  // The flame is behind the tile.

  beam = reflect(to_flame, normal)
  toward_eye = i128(dot(beam, to_eye))
  beam_squared = i128(beam.x) * beam.x + i128(beam.y) * beam.y + i128(beam.z) * beam.z
  lengths_squared = beam_squared * dot(to_eye, to_eye)
  toward_eye > 0 and toward_eye * toward_eye * 10_000 >= lengths_squared * beam_per_10_000
}

// The tilt that faces midway between the flame and the eye.
pub fn aim(tile: Tile, sight: Sight) -> Tilt {
  claim reflects(tile.cell, tile.slot, result, sight)
  claim is_within(result.right, 4_000) and is_within(result.up, 4_000)  // There's room for a nudge.
  claim never panics

  to_flame = ray(tile, sight.flame, flame_height)
  to_eye = ray(tile, sight.eye, eye_height)
  flame_distance = dot(to_flame, to_flame).isqrt()
  eye_distance = dot(to_eye, to_eye).isqrt()
  proof length_is_bounded(as_arrow(to_flame), flame_distance)
  proof length_is_bounded(as_arrow(to_eye), eye_distance)
  depth = to_flame.z * eye_distance + to_eye.z * flame_distance
  proof slope_is_bounded(to_flame.x, to_flame.z, eye_distance, to_eye.x, to_eye.z, flame_distance)
  proof slope_is_bounded(to_flame.y, to_flame.z, eye_distance, to_eye.y, to_eye.z, flame_distance)
  tilt = Tilt {
    right: out * (to_flame.x * eye_distance + to_eye.x * flame_distance) / depth,
    up: out * (to_flame.y * eye_distance + to_eye.y * flame_distance) / depth,
  }

  proof midway_is_true(as_arrow(to_flame), as_arrow(to_eye), flame_distance, eye_distance, Arrow {
    x: tilt.right,
    y: tilt.up,
    z: 1_000,
  })

  tilt
}

// ## What a glint is, for claims

spec data Arrow { x: Int, y: Int, z: Int }

spec fn as_arrow(vector: Vector) -> Arrow { Arrow { x: vector.x, y: vector.y, z: vector.z } }

spec fn inner(a: Arrow, b: Arrow) -> Int { a.x * b.x + a.y * b.y + a.z * b.z }

spec fn toward(cell: Int, slot: Int, spot: Spot, height: Int) -> Arrow {
  Arrow {
    x: (-600 + 50 * spot.across) - (-430 + 12 * (cell % 72) + 4 * (slot % 3)),
    y: height - (670 - 24 * (cell / 72) - 4 * (slot / 3)),
    z: 300 + 50 * spot.back,
  }
}

spec fn mirrored(flame: Arrow, face: Arrow) -> Arrow {
  // The law of reflection: apart from a scale, the two rays have one length and make the same angle
  // with the mirror, and the mirror faces midway between them.
  spec scale = inner(face, face)
  claim inner(result, result) == scale * scale * inner(flame, flame)
  claim inner(result, face) == scale * inner(flame, face)
  claim (result.x + scale * flame.x) * face.z == (result.z + scale * flame.z) * face.x
  claim (result.y + scale * flame.y) * face.z == (result.z + scale * flame.z) * face.y

  Arrow {
    x: 2 * inner(flame, face) * face.x - inner(face, face) * flame.x,
    y: 2 * inner(flame, face) * face.y - inner(face, face) * flame.y,
    z: 2 * inner(flame, face) * face.z - inner(face, face) * flame.z,
  }
}

// The flame is in front of the tile, and its reflection passes within 5 degrees of the eye.
pub spec fn reflects(cell: Int, slot: Int, tilt: Tilt, sight: Sight) -> Bool {
  opaque
  face = Arrow { x: tilt.right, y: tilt.up, z: 1_000 }
  flame = toward(cell, slot, sight.flame, 120)
  eye = toward(cell, slot, sight.eye, 160)
  beam = mirrored(flame, face)
  inner(flame, face) > 0
    and inner(beam, eye) > 0
    and inner(beam, eye) * inner(beam, eye) * 10_000 >= inner(beam, beam) * inner(eye, eye) * 9_924
}

// A look skips the unclaimed tiles, which lie flat. That loses no glint: every tile is above the
// flames, so a flat one throws their light more than 5 degrees upward, and every eye is below it.
pub proof fn flat_tile_is_dark(cell: Cell, slot: Slot, sight: Sight) {
  claim not reflects(cell, slot, flat, sight)

  flame = toward(cell, slot, sight.flame, 120)
  eye = toward(cell, slot, sight.eye, 160)
  rising_beam_misses(Arrow { x: -flame.x, y: -flame.y, z: flame.z }, eye)
}

proof fn rising_beam_misses(beam: Arrow, eye: Arrow) {
  require beam.y > 0, eye.y < 0, beam.y * beam.y * 10_000 > inner(beam, beam) * 76
  claim inner(beam, eye) <= 0
    or inner(beam, eye) * inner(beam, eye) * 10_000 < inner(beam, beam) * inner(eye, eye) * 9_924

  // Only the level parts of the two rays can agree.
  level = beam.x * eye.x + beam.z * eye.z
  turn = beam.x * eye.z - beam.z * eye.x
  beam_level = beam.x * beam.x + beam.z * beam.z
  prove beam_level * inner(eye, eye) == level * level + turn * turn + beam_level * eye.y * eye.y
  prove level * level <= beam_level * inner(eye, eye)
  if inner(beam, eye) > 0 {
    product_grows(inner(beam, eye), inner(beam, eye), level, level)
  }
}
