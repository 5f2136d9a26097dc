import ./founders
import ./samples { ann, design, hang_copies, spot }
import ./view { Flame }

test "a picture is new to a visitor once, and never to its artist" {
  var mosaic = Wall(), finds = Finds()
  _ = mosaic.hang(design("###", "H7", 10))
  view = view_from(mosaic, spot("H7"), flame_at_10)
  expect finds.sightings(mosaic, view_from(mosaic, spot("T7"), flame_at_10), "bo") == Sightings {}
  expect finds.sightings(mosaic, view, "ann") == Sightings {}
  expect finds.sightings(mosaic, view, "bo").found == [1]

  finds.record(1, "bo", Moment.epoch())
  expect finds.sightings(mosaic, view, "bo") == Sightings {}
    and finds.sightings(mosaic, view, "cy").found == [1]
}

test "a picture is found within a pace of its spot, and only glimpsed from further off" {
  var mosaic = Wall()
  _ = mosaic.hang(design("###", "H7", 10))
  near = view_from(mosaic, spot("H8"), flame_at_10)
  expect Finds().sightings(mosaic, near, "bo") == Sightings { found: [1] }
  further = view_from(mosaic, spot("H9"), flame_at_10)
  expect Finds().sightings(mosaic, further, "bo") == Sightings { glimpsed: [1] }
}

test "nine tiles in ten are enough, and eight aren't" {
  var mosaic = Wall()
  lit = design("#########", "H7", 10)
  _ = mosaic.hang(lit)
  _ = mosaic.hang(design("##", "X1", 30))
  (nine, two) = (mosaic.pictures.all().values()[0].tiles, mosaic.pictures.all().values()[1].tiles)
  view = view_from(mosaic, spot("H7"), flame_at_10)
  expect is_seen(Picture { design: lit, tiles: nine + two[1..] }, view)
  expect not is_seen(Picture { design: lit, tiles: nine[1..] + two }, view)
}

test "each of the founder's pictures is found from its own vantage, and no other with it" {
  var mosaic = Wall()
  for next in founders.designs() { _ = mosaic.hang(next) }
  for index, next in founders.designs() {
    view = view_from(mosaic, next.vantage.spot, hall.attendant(next.vantage.second))
    expect Finds().sightings(mosaic, view, "bo").found == [index + 1]
  }
}

test "a picture that's down isn't found or glimpsed, though its tiles glint for others" {
  var mosaic = Wall()
  hang_copies(edit mosaic, design("###", "H7", 10), 4)
  for number in [1, 3] { _ = mosaic.take_down(number, ann) }
  expect Finds().sightings(mosaic, view_from(mosaic, spot("H7"), flame_at_10), "bo")
    == Sightings { found: [2, 4] }
  expect Finds().sightings(mosaic, view_from(mosaic, spot("H9"), flame_at_10), "bo")
    == Sightings { glimpsed: [2, 4] }
}

test "a picture in full light is found from just the spots where its clue is burning" {
  var mosaic = Wall()
  picture = mosaic.picture(mosaic.hang(design("###", "H7", 10)))
  var burning = List<Text>()
  for at in 0..325 {
    eye = Spot { across: at % 25, back: at / 25 }
    view = view_from(mosaic, eye, flame_at_10)
    is_burning = clue(picture, view).contains("burning. 3 of its 3")
    expect Finds().sightings(mosaic, view, "bo").found.has(1) == is_burning
    if clue(picture, View(mosaic, eye, [])).contains("burning") { burning.push("{eye}") }
  }

  expect burning.join(" ") == "H6 G7 H7 I7 H8"
}

test "two flames that each light half of a picture don't add up to a find" {
  var mosaic = Wall()
  (left, right) = (design("##", "H7", 10), design("##", "H7", 20, left: 40))
  tiles = [left, right].flat_map(half => mosaic.picture(mosaic.hang(half)).tiles)
  flames = [
    Flame { bearer: :attendant, spot: flame_at_10 },
    Flame { bearer: :you, spot: spot("W2") },
  ]
  expect flames.all(flame => View(mosaic, spot("H7"), [flame]).most_lit(tiles) == 2)
  expect View(mosaic, spot("H7"), flames).most_lit(tiles) == 2
}
