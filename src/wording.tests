import ./samples { design, hang_copies, spot }

test "only the first three pictures that are glimpsed are named" {
  var mosaic = Wall()
  hang_copies(edit mosaic, design("###", "H7", 10), 4)
  seen = Finds().sightings(mosaic, view_from(mosaic, spot("H9"), flame_at_10), "bo")
  expect seen.glimpsed == [1, 2, 3, 4]
  expect glimpses(mosaic, seen.glimpsed)
    .starts_with(`You glimpse "Sample" (hunt 1), "Sample" (hunt 2), "Sample" (hunt 3), meant`)
}

// The picture is meant for A1, so a walk along the front and down the far side passes every
// distance.
test "a clue's band changes after 1, 3, 6, 11 and 18 paces" {
  var mosaic = Wall()
  picture = mosaic.picture(mosaic.hang(design("###", "A1", 10)))
  bands = [("burning", 2), ("hot", 2), ("warm", 3), ("cool", 5), ("cold", 7), ("freezing", 18)]
  for paces, band in bands.flat_map(((word, width)) => List.filled(width, "{word}")) {
    eye = Spot { across: min(paces, 24), back: max(paces - 24, 0) }
    expect clue(picture, View(mosaic, eye, []))
      == "Hunting \"Sample\": {band}. 0 of its 3 tiles glint.\n"
  }
}
