import ./founders
import ./hall { Spot }
import ./samples { ann, design, hang_copies, spot }
import ./view { Flame }

fn view_from(mosaic: Wall, eye: Spot, flame: Spot) -> View {
  View(mosaic, eye, [Flame { bearer: :attendant, spot: flame }])
}

test "a picture is new to a visitor once, and never to its artist" {
  var mosaic = Wall(), finds = Finds()
  _ = mosaic.hang(design("###", "H7", 10))
  view = view_from(mosaic, spot("H7"), spot("M2"))
  expect finds.sightings(mosaic, view_from(mosaic, spot("T7"), spot("M2")), "bo") == Sightings {}
  expect finds.sightings(mosaic, view, "ann") == Sightings {}
  expect finds.sightings(mosaic, view, "bo").found == [1]

  finds.record(1, "bo", Moment.epoch())
  expect finds.sightings(mosaic, view, "bo") == Sightings {}
    and finds.sightings(mosaic, view, "cy").found == [1]
}

test "a picture is found within a pace of its spot, and only glimpsed from further off" {
  var mosaic = Wall()
  _ = mosaic.hang(design("###", "H7", 10))
  near = view_from(mosaic, spot("H8"), spot("M2"))
  expect Finds().sightings(mosaic, near, "bo") == Sightings { found: [1] }
  further = view_from(mosaic, spot("H9"), spot("M2"))
  expect Finds().sightings(mosaic, further, "bo") == Sightings { glimpsed: [1] }
}

test "nine tiles in ten are enough, and eight aren't" {
  var mosaic = Wall()
  lit = design("#########", "H7", 10)
  _ = mosaic.hang(lit)
  _ = mosaic.hang(design("##", "X1", 30))
  (nine, two) = (mosaic.pictures.all().values()[0].tiles, mosaic.pictures.all().values()[1].tiles)
  view = view_from(mosaic, spot("H7"), spot("M2"))
  expect is_seen(Picture { design: lit, tiles: nine + two[1..] }, view)
  expect not is_seen(Picture { design: lit, tiles: nine[1..] + two }, view)
}

test "each of the founder's pictures is found from its own vantage, and no other with it" {
  var mosaic = Wall()
  for next in founders.designs() { _ = mosaic.hang(next) }
  for index, next in founders.designs() {
    view = view_from(mosaic, next.vantage.spot, hall.attendant(next.vantage.second))
    expect Finds().sightings(mosaic, view, "bo").found == [index + 1]
  }
}

test "only the first three pictures that are glimpsed are named" {
  var mosaic = Wall()
  hang_copies(edit mosaic, design("###", "H7", 10), 4)
  seen = Finds().sightings(mosaic, view_from(mosaic, spot("H9"), spot("M2")), "bo")
  expect seen.glimpsed == [1, 2, 3, 4]
  expect glimpses(mosaic, seen.glimpsed)
    .starts_with(`You glimpse "Sample" (hunt 1), "Sample" (hunt 2), "Sample" (hunt 3), meant`)
}

test "a picture that's down isn't found or glimpsed, though its tiles glint for others" {
  var mosaic = Wall()
  hang_copies(edit mosaic, design("###", "H7", 10), 4)
  for number in [1, 3] { _ = mosaic.take_down(number, ann) }
  expect Finds().sightings(mosaic, view_from(mosaic, spot("H7"), spot("M2")), "bo")
    == Sightings { found: [2, 4] }
  expect Finds().sightings(mosaic, view_from(mosaic, spot("H9"), spot("M2")), "bo")
    == Sightings { glimpsed: [2, 4] }
}

test "the list comes in pages" {
  var mosaic = Wall()
  hang_copies(edit mosaic, design("#", "H7", 10), 21)
  expect Finds().list(mosaic, "bo", 1).lines()[19..] == [
    `20. "Sample" by ann: hidden (0 finders)`,
    "You have found 0 of 21. For clues to one, type: hunt NUMBER",
    "For more, type: list 21",
  ]
  expect Finds().list(mosaic, "ann", 21).lines()[..2] == [
    `21. "Sample" by ann: H7 at moment 10 (0 finders)`,
    "You have found 0 of 21. For clues to one, type: hunt NUMBER",
  ]
}

test "a page has the first 20 pictures that are up, and names the next that is" {
  var mosaic = Wall()
  hang_copies(edit mosaic, design("#", "H7", 10), 25)
  for number in [1, 5, 23, 25] { _ = mosaic.take_down(number, ann) }
  lines = Finds().list(mosaic, "bo", 1).lines().map(line => "{line}")
  expect lines[..20].map(line => line.cut('.').0).join(" ")
    == "2 3 4 6 7 8 9 10 11 12 13 14 15 16 17 18 19 20 21 22"
  total = "You have found 0 of 21. For clues to one, type: hunt NUMBER"
  expect lines[20..] == [total, "For more, type: list 24"]
  expect Finds()
    .list(mosaic, "bo", 3)
    .ends_with("24. \"Sample\" by ann: hidden (0 finders)\n{total}\n")
  expect Finds().list(mosaic, "bo", each(25, Int.max_value())) == "{total}\n"
}

// The picture is meant for A1, so a walk along the front and down the far side passes every
// distance.
test "a clue's band changes after 1, 3, 6, 11 and 18 paces" {
  var mosaic = Wall()
  picture = mosaic.picture(mosaic.hang(design("###", "A1", 10)))
  bands = [("burning", 2), ("hot", 2), ("warm", 3), ("cool", 5), ("cold", 7), ("freezing", 18)]
  for paces, band in bands.flat_map(((word, width)) => List.filled(width, "{word}")) {
    eye = Spot { across: min(paces, 24), back: max(paces - 24, 0) }
    expect clue(picture, View(mosaic, eye, []))
      == "Hunting \"Sample\": {band}. 0 of its 3 tiles glint.\n"
  }
}

test "a picture in full light is found from just the spots where its clue is burning" {
  var mosaic = Wall()
  picture = mosaic.picture(mosaic.hang(design("###", "H7", 10)))
  var burning = List<Text>()
  for at in 0..325 {
    eye = Spot { across: at % 25, back: at / 25 }
    view = view_from(mosaic, eye, spot("M2"))
    is_burning = clue(picture, view).contains("burning. 3 of its 3")
    expect Finds().sightings(mosaic, view, "bo").found.has(1) == is_burning
    if clue(picture, View(mosaic, eye, [])).contains("burning") { burning.push("{eye}") }
  }

  expect burning.join(" ") == "H6 G7 H7 I7 H8"
}

test "two flames that each light half of a picture don't add up to a find" {
  var mosaic = Wall()
  (left, right) = (design("##", "H7", 10), design("##", "H7", 20, left: 40))
  tiles = [left, right].flat_map(half => mosaic.picture(mosaic.hang(half)).tiles)
  flames = [
    Flame { bearer: :attendant, spot: spot("M2") },
    Flame { bearer: :you, spot: spot("W2") },
  ]
  expect flames.all(flame => View(mosaic, spot("H7"), [flame]).most_lit(tiles) == 2)
  expect View(mosaic, spot("H7"), flames).most_lit(tiles) == 2
}

test "there's room to save every guest's find of every picture" {
  expect Finds().finds.max_rows >= guests.max_guests * wall.max_pictures
}

// ## Finders

fn guest(name: Str) -> Name { Name.of(name) else panic("not a name") }

test "finds in the same second go by name, in ASCII order, whatever their fractions" {
  var finds = Finds()
  for order, name in ["b", "aa", "a_", "a0", "a-", "a", "_", "9", "10", "-"] {
    finds.record(1, guest(name), Moment.from_ms(5_000 + order * 111))
  }

  finds.record(1, "z", Moment.from_ms(4_999))
  expect finds.earliest(1).map(finder => "{finder.name}").join(" ") == "z - 10 9 _ a a- a0 a_ aa"
}

// Few pictures, names and seconds, so that there are ties and second sightings. The times come in
// any order, as they would if the clock were set back.
type PictureNumber = Int where 0 <= it < 3
type GuestNumber = Int where 0 <= it < 30
type Millis = Int where 0 <= it < 8_000
data Seeing { picture: PictureNumber, guest: GuestNumber, ms: Millis }

test "the earliest finders are those of a plain model that sorts them all" (
  seeings: [Seeing; 60],
  count: u8,
) {
  var finds = Finds(), first_seen = Map<(Int, Text), Int>()
  for seeing in seeings[..count % 61] {
    finds.record(seeing.picture, guest("g{seeing.guest}"), Moment.from_ms(seeing.ms))
    _ = first_seen.get_or_insert((seeing.picture, "g{seeing.guest}"), seeing.ms / 1_000)
  }

  for number in 0..3 {
    var all = List<(Int, Text)>()
    for (picture, name), second in first_seen {
      if picture == number { all.push((second, name)) }
    }

    all.sort()
    shown = finds.earliest(number).map(finder => (finder.second, copy finder.name))
    expect shown == all.first_items(10)
  }
}
