import ./samples { ann, design, hang_copies }

test "the list comes in pages" {
  var mosaic = Wall()
  hang_copies(edit mosaic, design("#", "H7", 10), 21)
  expect Finds().list(mosaic, "bo", 1).lines()[19..] == [
    `20. "Sample" by ann: hidden (0 finders)`,
    "You have found 0 of 21. For clues to one, type: hunt NUMBER",
    "For more, type: list 21",
  ]
  expect Finds().list(mosaic, "ann", 21).lines()[..2] == [
    `21. "Sample" by ann: H7 at moment 10 (0 finders)`,
    "You have found 0 of 21. For clues to one, type: hunt NUMBER",
  ]
}

test "a page has the first 20 pictures that are up, and names the next that is" {
  var mosaic = Wall()
  hang_copies(edit mosaic, design("#", "H7", 10), 25)
  for number in [1, 5, 23, 25] { _ = mosaic.take_down(number, ann) }
  lines = Finds().list(mosaic, "bo", 1).lines().map(line => "{line}")
  expect lines[..20].map(line => line.cut('.').0).join(" ")
    == "2 3 4 6 7 8 9 10 11 12 13 14 15 16 17 18 19 20 21 22"
  total = "You have found 0 of 21. For clues to one, type: hunt NUMBER"
  expect lines[20..] == [total, "For more, type: list 24"]
  expect Finds()
    .list(mosaic, "bo", 3)
    .ends_with("24. \"Sample\" by ann: hidden (0 finders)\n{total}\n")
  expect Finds().list(mosaic, "bo", each(25, Int.max_value())) == "{total}\n"
}
