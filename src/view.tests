import ./samples { design, spot }

fn rows_seen(mosaic: Wall, eye: Str, flames: [Flame]) -> List<Text> {
  View(mosaic, spot(eye), flames).draw().lines()[1..4].map(row => "{row[..5]}")
}

test "a picture shows by a flame in the right place, to an eye in the right place" {
  var mosaic = Wall()
  _ = mosaic.hang(design("#.#/.#./##.", "H7", 10, left: 0, top: 0))
  attendant = Flame { bearer: :attendant, spot: spot("M2") }
  candle = Flame { bearer: :you, spot: spot("M2") }
  dark: List<Text> = ["|    ", "|    ", "|    "]

  expect rows_seen(mosaic, "H7", [candle, attendant]) == ["|# # ", "| #  ", "|##  "]
  expect rows_seen(mosaic, "H7", [candle]) == ["|* * ", "| *  ", "|**  "]
  expect rows_seen(mosaic, "H7", []) == dark
  expect rows_seen(mosaic, "M7", [attendant]) == dark
  expect rows_seen(mosaic, "H7", [Flame { ..attendant, spot: spot("Q2") }]) == dark
}
