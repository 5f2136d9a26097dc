// Proves that `aim` never misses, although it rounds two distances and two slopes.
//
// Each ray is scaled by the other's rounded length, so that both are about `size` long. Their sum
// is then close to the tile's normal, and their difference is close to the tile's plane. Those two
// errors add up to how far the beam misses the eye, which is well under 5 degrees.
part of optics

spec fn scaled(a: Arrow, factor: Int) -> Arrow {
  Arrow { x: factor * a.x, y: factor * a.y, z: factor * a.z }
}

spec fn is_within(value: Int, limit: Int) -> Bool { -limit <= value <= limit }

// A ray from a tile into the hall, and its length rounded down.
spec fn is_ray(a: Arrow, length: Int) -> Bool {
  is_within(a.x, 1_030)
    and is_within(a.y, 550)
    and 300 <= a.z <= 900
    and length >= 0
    and length * length <= inner(a, a) < (length + 1) * (length + 1)
}

// It's about `size` long, and doesn't graze the wall.
spec fn is_sized(a: Arrow, size: Int) -> Bool {
  size > 0
    and size * size <= inner(a, a)
    and 1_000 * inner(a, a) <= 1_007 * size * size
    and 5 * a.z >= size
    and is_within(a.x, 2 * size)
    and is_within(a.y, 2 * size)
    and is_within(a.z, 2 * size)
}

// `face` points along `a + b`, but for the rounding of its slopes.
spec fn is_midway(face: Arrow, a: Arrow, b: Arrow) -> Bool {
  depth = a.z + b.z
  face.z == 1_000
    and is_within(1_000 * (a.x + b.x) - depth * face.x, depth)
    and is_within(1_000 * (a.y + b.y) - depth * face.y, depth)
}

spec fn bounces(flame: Arrow, face: Arrow, eye: Arrow) -> Bool {
  beam = mirrored(flame, face)
  inner(flame, face) > 0
    and inner(beam, eye) > 0
    and inner(beam, eye) * inner(beam, eye) * 10_000 >= inner(beam, beam) * inner(eye, eye) * 9_924
}

proof fn product_is_within(a: Int, most_a: Int, b: Int, most_b: Int) {
  require is_within(a, most_a), is_within(b, most_b)
  claim is_within(a * b, most_a * most_b)
}

proof fn cancel(value: Int, factor: Int) {
  require factor > 0, factor * value >= 0
  claim value >= 0
}

proof fn root_is_within(value: Int, limit: Int) {
  require limit >= 0, value * value <= limit * limit
  claim is_within(value, limit)
}

proof fn length_is_bounded(a: Arrow, length: Int) {
  require is_ray(a, length)
  claim 300 <= length <= 1_500
}

proof fn slope_is_bounded(
  x: Int,
  z: Int,
  weight: Int,
  other_x: Int,
  other_z: Int,
  other_weight: Int,
) {
  require is_within(x, 4 * z), is_within(other_x, 4 * other_z)
  require z > 0, other_z > 0, weight > 0, other_weight > 0
  claim is_within(
    1_000 * (x * weight + other_x * other_weight) / (z * weight + other_z * other_weight),
    4_000,
  )
}

proof fn scaling_sizes(a: Arrow, length: Int, factor: Int) {
  require is_ray(a, length), factor > 0
  claim is_sized(scaled(a, factor), length * factor)

  length_is_bounded(a, length)

  mul_monotonic(1_000 * inner(a, a), 1_007 * length * length, factor * factor)

  // No part of a ray is longer than the whole.
  root_is_within(factor * a.x, 2 * length * factor)
  root_is_within(factor * a.y, 2 * length * factor)  // Likewise.
  root_is_within(factor * a.z, 2 * length * factor)  // Likewise.
}

// The tile leans equally toward both rays, or nearly.
proof fn leans_evenly(a: Arrow, b: Arrow, size: Int, face: Arrow) {
  require is_sized(a, size), is_sized(b, size), is_midway(face, a, b)
  claim is_within(inner(a, face) - inner(b, face), 26 * size)
  claim inner(a, face) > 0

  depth = a.z + b.z
  lost_x = 1_000 * (a.x + b.x) - depth * face.x
  lost_y = 1_000 * (a.y + b.y) - depth * face.y
  prove depth * (inner(a, face) - inner(b, face))
    == 1_000 * (inner(a, a) - inner(b, b)) - (a.x - b.x) * lost_x - (a.y - b.y) * lost_y
  product_is_within(a.x - b.x, 4 * size, lost_x, depth)
  product_is_within(a.y - b.y, 4 * size, lost_y, depth)

  sum = Arrow { x: a.x + b.x, y: a.y + b.y, z: depth }

  // The tile faces almost along the sum, and so toward both rays.
  prove depth * inner(sum, face) == 1_000 * inner(sum, sum) - sum.x * lost_x - sum.y * lost_y
  product_is_within(sum.x, 4 * size, lost_x, depth)
  product_is_within(sum.y, 4 * size, lost_y, depth)
}

proof fn nearly_meets(a: Arrow, b: Arrow, size: Int, face: Arrow) {
  require is_sized(a, size), is_sized(b, size), is_midway(face, a, b)
  claim 20_000 * inner(mirrored(a, face), b)
    >= 9_962 * inner(face, face) * (inner(a, a) + inner(b, b))

  depth = a.z + b.z
  lost_x = 1_000 * (a.x + b.x) - depth * face.x
  lost_y = 1_000 * (a.y + b.y) - depth * face.y
  twist = (a.x + b.x) * face.y - (a.y + b.y) * face.x
  lean = inner(a, face) - inner(b, face)

  // The miss is a sum of four squares, each of which is small.
  prove inner(face, face) * (inner(a, a) + inner(b, b)) - 2 * inner(mirrored(a, face), b)
    == lean * lean + lost_x * lost_x + lost_y * lost_y + twist * twist

  prove is_within(twist, 8 * size) by {
    // The twist comes only from what the rounding lost.
    prove depth * twist == (a.y + b.y) * lost_x - (a.x + b.x) * lost_y
    product_is_within(a.y + b.y, 4 * size, lost_x, depth)
    product_is_within(a.x + b.x, 4 * size, lost_y, depth)
  }

  leans_evenly(a, b, size, face)
  product_is_within(lean, 26 * size, lean, 26 * size)
  product_is_within(lost_x, 4 * size, lost_x, 4 * size)
  product_is_within(lost_y, 4 * size, lost_y, 4 * size)
  product_is_within(twist, 8 * size, twist, 8 * size)
  product_grows(1_000_000, 2 * size * size, inner(face, face), inner(a, a) + inner(b, b))
}

// 0.9962 is the cosine of 5 degrees, and a mean of two squares is at least their roots' product.
proof fn squaring(met: Int, scale: Int, one: Int, other: Int) {
  require scale > 0, one > 0, other > 0, 20_000 * met >= 9_962 * scale * (one + other)
  claim met > 0 and met * met * 10_000 >= scale * scale * one * other * 9_924

  bound = 9_962 * scale * (one + other)
  product_grows(bound, bound, 20_000 * met, 20_000 * met)
  prove (one - other) * (one - other) >= 0
}

proof fn unscaling(met: Int, scale: Int, one: Int, other: Int, s: Int, t: Int) {
  require s > 0, t > 0, scale > 0, one > 0, other > 0
  require 20_000 * (s * t * met) >= 9_962 * scale * (s * s * one + t * t * other)
  claim met > 0 and met * met * 10_000 >= scale * scale * one * other * 9_924

  squaring(s * t * met, scale, s * s * one, t * t * other)
  cancel(met * met * 10_000 - scale * scale * one * other * 9_924, s * s * t * t)
}

proof fn midway_is_true(flame: Arrow, eye: Arrow, flame_length: Int, eye_length: Int, face: Arrow) {
  require is_ray(flame, flame_length), is_ray(eye, eye_length)
  require is_midway(face, scaled(flame, eye_length), scaled(eye, flame_length))
  claim bounces(flame, face, eye)

  (a, b) = (scaled(flame, eye_length), scaled(eye, flame_length))
  scaling_sizes(flame, flame_length, eye_length)
  scaling_sizes(eye, eye_length, flame_length)  // So both rays have about the same length.
  leans_evenly(a, b, flame_length * eye_length, face)
  nearly_meets(a, b, flame_length * eye_length, face)
  prove inner(a, face) == eye_length * inner(flame, face)
  prove inner(mirrored(a, face), b) == eye_length * flame_length * inner(mirrored(flame, face), eye)
  prove inner(a, a) == eye_length * eye_length * inner(flame, flame)
  prove inner(b, b) == flame_length * flame_length * inner(eye, eye)
  unscaling(
    inner(mirrored(flame, face), eye),
    inner(face, face),
    inner(flame, flame),
    inner(eye, eye),
    eye_length,
    flame_length,
  )
}
