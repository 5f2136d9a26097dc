fn guest(name: Str) -> Name { Name.of(name) else panic("not a name") }

test "finds in the same second go by name, in ASCII order, whatever their fractions" {
  var finds = Finds()
  for order, name in ["b", "aa", "a_", "a0", "a-", "a", "_", "9", "10", "-"] {
    finds.record(1, guest(name), Moment.from_ms(5_000 + order * 111))
  }

  finds.record(1, "z", Moment.from_ms(4_999))
  expect finds.earliest(1).map(finder => "{finder.name}").join(" ") == "z - 10 9 _ a a- a0 a_ aa"
}

// Few pictures, names and seconds, so that there are ties and second sightings. The times come in
// any order, as they would if the clock were set back.
type PictureNumber = Int where 0 <= it < 3
type GuestNumber = Int where 0 <= it < 30
type Millis = Int where 0 <= it < 8_000
data Seeing { picture: PictureNumber, guest: GuestNumber, ms: Millis }

test "the earliest finders are those of a plain model that sorts them all" (
  seeings: [Seeing; 60],
  count: u8,
) {
  var finds = Finds(), first_seen = Map<(Int, Text), Int>()
  for seeing in seeings[..count % 61] {
    finds.record(seeing.picture, guest("g{seeing.guest}"), Moment.from_ms(seeing.ms))
    _ = first_seen.get_or_insert((seeing.picture, "g{seeing.guest}"), seeing.ms / 1_000)
  }

  for number in 0..3 {
    var all = List<(Int, Text)>()
    for (picture, name), second in first_seen {
      if picture == number { all.push((second, name)) }
    }

    all.sort()
    shown = finds.earliest(number).map(finder => (finder.second, copy finder.name))
    expect shown == all.first_items(10)
  }
}
