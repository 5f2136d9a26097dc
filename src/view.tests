import ./samples { design, spot }

fn rows_seen(mosaic: Wall, eye: Str, flames: [Flame]) -> List<Text> {
  View(mosaic, spot(eye), flames).draw().lines()[1..4].map(row => "{row[..5]}")
}

test "a picture shows by a flame in the right place, to an eye in the right place" {
  var mosaic = Wall()
  _ = mosaic.hang(design("#.#/.#./##.", "H7", 10, left: 0, top: 0))
  attendant = Flame { bearer: :attendant, spot: spot("M2") }
  candle = Flame { bearer: :you, spot: spot("M2") }
  dark: List<Text> = ["|    ", "|    ", "|    "]

  expect rows_seen(mosaic, "H7", [candle, attendant]) == ["|# # ", "| #  ", "|##  "]
  expect rows_seen(mosaic, "H7", [candle]) == ["|* * ", "| *  ", "|**  "]
  expect rows_seen(mosaic, "H7", []) == dark
  expect rows_seen(mosaic, "M7", [attendant]) == dark
  expect rows_seen(mosaic, "H7", [Flame { ..attendant, spot: spot("Q2") }]) == dark
}

test "where flames light one cell, the attendant's shows first, then yours, and then another's" {
  var mosaic = Wall()

  // The first cell has a tile for each flame, and the others have tiles for two flames or one.
  _ = mosaic.hang(design("##", "H7", 10, left: 0, top: 0))
  _ = mosaic.hang(design("#.#", "H7", 0, left: 0, top: 0))
  _ = mosaic.hang(design("####", "H7", 30, left: 0, top: 0))
  var flames: List<Flame> = [
    Flame { bearer: :attendant, spot: spot("M2") },
    Flame { bearer: :you, spot: spot("C2") },
    Flame { bearer: :other, spot: spot("W12") },
  ]

  // The order in which the flames are given makes no difference.
  flames.swap(0, each(0..3))
  flames.swap(1, each(1..3))
  expect rows_seen(mosaic, "H7", flames)[0] == "|##*."
  expect rows_seen(mosaic, "H7", flames.filter(flame => flame.bearer != :attendant))[0] == "|*.*."
  expect rows_seen(mosaic, "H7", flames.filter(flame => flame.bearer == :other))[0] == "|...."
}
