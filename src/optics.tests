// A plain model in meters and degrees, which shares nothing with the code.
type Direction = [F64; 3]

fn product(a: Direction, b: Direction) -> F64 { a[0] * b[0] + a[1] * b[1] + a[2] * b[2] }

fn unit(a: Direction) -> Direction {
  length = product(a, a).sqrt()
  [a[0] / length, a[1] / length, a[2] / length]
}

fn direction(tile: Tile, spot: Spot, height: F64) -> Direction {
  x = -4.30 + 0.12 * F64(tile.cell % 72) + 0.04 * F64(tile.slot % 3)
  y = 6.70 - 0.24 * F64(tile.cell / 72) - 0.04 * F64(tile.slot / 3)
  unit([-6.0 + 0.5 * F64(spot.across) - x, height - y, 3.0 + 0.5 * F64(spot.back)])
}

// Follows the line of sight back through the mirror, and returns how far it misses the flame.
fn degrees_missed(tile: Tile, tilt: Tilt, sight: Sight) -> F64 {
  face = unit([F64(tilt.right), F64(tilt.up), 1000.0])
  eye = direction(tile, sight.eye, 1.6)
  twice = 2.0 * product(eye, face)
  bounced = [twice * face[0] - eye[0], twice * face[1] - eye[1], twice * face[2] - eye[2]]
  product(bounced, direction(tile, sight.flame, 1.2)).clamp(-1.0, 1.0).acos().to_degrees()
}

fn expect_model(tile: Tile, tilt: Tilt, sight: Sight) {
  missed = degrees_missed(tile, tilt, sight)
  if missed < 4.99 { expect glints(tile, tilt, sight) }
  if missed > 5.01 { expect not glints(tile, tilt, sight) }
}

test "a tile glints when it mirrors the flame to within 5 degrees" (tile: Tile, sight: Sight) {
  best = aim(tile, sight)
  for right in -150..=150 by 15 {
    for up in -150..=150 by 15 {
      expect_model(tile, Tilt { right: best.right + right, up: best.up + up }, sight)
    }
  }
}

test "so does a tile with any tilt at all" (tile: Tile, tilt: Tilt, sight: Sight) {
  expect_model(tile, tilt, sight)
}

test "in the wall's corners, an aimed tile is true and a flat one is dark, from everywhere" {
  tile = each(
    Tile { cell: 0, slot: 0 },
    Tile { cell: 71, slot: 2 },
    Tile { cell: 1224, slot: 15 },
    Tile { cell: 1295, slot: 17 },
  )
  spots = List.filled_by(325, at => Spot { across: at % 25, back: at / 25 })
  for eye in spots {
    for flame in spots {
      sight = Sight { eye, flame }
      expect degrees_missed(tile, aim(tile, sight), sight) < 0.5
      expect not glints(tile, Tilt { right: 0, up: 0 }, sight)
    }
  }
}
