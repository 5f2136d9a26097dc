import ./samples { ann, design, spot }

test "a hunter is told that their quarry is down, in place of a clue" {
  var mosaic = Wall()
  number = mosaic.hang(design("###", "H7", 10))
  _ = mosaic.take_down(number, ann)
  you = Onlooker { name: "bo", spot: spot(each("H7", "H9", "Y1")), candle: :out, quarry: number }
  seen = describe(mosaic, Finds(), you, [], 10)
  expect seen.notes.lines()[1..] == ["Picture 1 has been taken down."]
  expect seen.is_quarry_down and seen.found.is_empty()
}
