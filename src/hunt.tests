import ./founders
import ./hall { Spot }
import ./samples { design, spot }
import ./view { Flame }

fn view_from(mosaic: Wall, eye: Spot, flame: Spot) -> View {
  View(mosaic, eye, [Flame { bearer: :attendant, spot: flame }])
}

test "a picture is new to a visitor once, and never to its artist" {
  var mosaic = Wall(), finds = Finds()
  _ = mosaic.hang(design("###", "H7", 10))
  sight = view_from(mosaic, spot("H7"), spot("M2"))
  expect finds.sightings(mosaic, view_from(mosaic, spot("T7"), spot("M2")), "bo") == Sightings {}
  expect finds.sightings(mosaic, sight, "ann") == Sightings {}
  expect finds.sightings(mosaic, sight, "bo").found == [1]

  finds.record(1, "bo", Moment.epoch())
  expect finds.sightings(mosaic, sight, "bo") == Sightings {}
    and finds.sightings(mosaic, sight, "cy").found == [1]
}

test "a picture is found within a pace of its spot, and only glimpsed from further off" {
  var mosaic = Wall()
  _ = mosaic.hang(design("###", "H7", 10))
  near = view_from(mosaic, spot("H8"), spot("M2"))
  expect Finds().sightings(mosaic, near, "bo") == Sightings { found: [1] }
  further = view_from(mosaic, spot("H9"), spot("M2"))
  expect Finds().sightings(mosaic, further, "bo") == Sightings { glimpsed: [1] }
}

test "nine tiles in ten are enough, and eight aren't" {
  var mosaic = Wall()
  lit = design("#########", "H7", 10)
  _ = mosaic.hang(lit)
  _ = mosaic.hang(design("##", "X1", 30))
  (nine, two) = (mosaic.pictures.all().values()[0].tiles, mosaic.pictures.all().values()[1].tiles)
  sight = view_from(mosaic, spot("H7"), spot("M2"))
  expect is_seen(Picture { design: lit, tiles: nine + two[1..] }, sight)
  expect not is_seen(Picture { design: lit, tiles: nine[1..] + two }, sight)
}

test "each of the founder's pictures is found from its own vantage, and no other with it" {
  var mosaic = Wall()
  for next in founders.designs() { _ = mosaic.hang(next) }
  for index, next in founders.designs() {
    sight = view_from(mosaic, next.vantage.spot, hall.attendant(next.vantage.second))
    expect Finds().sightings(mosaic, sight, "bo").found == [index + 1]
  }
}

test "the list comes in pages" {
  var mosaic = Wall()
  for _ in 0..21 { _ = mosaic.hang(design("#", "H7", 10)) }
  expect Finds().list(mosaic, "bo", 1).lines()[19..] == [
    `20. "Sample" by ann: hidden (0 finders)`,
    "You have found 0 of 21. For clues to one, type: hunt NUMBER",
    "For more, type: list 21",
  ]
  expect Finds().list(mosaic, "ann", 21).lines()[..2] == [
    `21. "Sample" by ann: H7 at moment 10 (0 finders)`,
    "You have found 0 of 21. For clues to one, type: hunt NUMBER",
  ]
}
