import ./samples { design }

fn claimed_tiles(mosaic: Wall) -> Int { mosaic.patches.all().values().sum(it => it.tilts.size) }

// What glints inside a design's frame, from its own vantage.
fn appearance(mosaic: Wall, of: Design) -> List<Bool> {
  List.filled_by(of.frame.drawing.ink.size, at => {
    cell = of.frame.cell(at)
    not mosaic.patch(cell).glinting_slots(cell, of.vantage.sight()).is_empty()
  })
}

test "two pictures interleave in the same cells" {
  var mosaic = Wall()
  (cross, ring) = (design("#.#/.#./#.#", "D5", 3), design("###/#.#/###", "T9", 25))
  expect mosaic.hang(cross) == 1 and mosaic.hang(ring) == 2
  expect appearance(mosaic, cross) == cross.frame.drawing.ink
  expect appearance(mosaic, ring) == ring.frame.drawing.ink
  expect claimed_tiles(mosaic) == 5 + 8
}

test "pictures share the tiles whose angles agree" {
  var mosaic = Wall()
  _ = mosaic.hang(design("####", "K7", 12))
  _ = mosaic.hang(design("####", "L7", 11, left: 32))
  expect claimed_tiles(mosaic) == 6
}

test "a drawing that would fill in another's blank is refused whole" {
  var mosaic = Wall()
  _ = mosaic.hang(design("#.#", "K7", 12))
  before = mosaic.patches.all().to_list()
  expect mosaic.hang(design("####", "K7", 12, left: 28)) fails Refusal.too_few_tiles
  expect mosaic.patches.all().to_list() == before and mosaic.pictures.size() == 1
}

test "the wall takes a thousand pictures" {
  var mosaic = Wall()
  for number in 1..=1_000 { expect mosaic.hang(design("#", "K7", 12)) == number }
  expect mosaic.hang(design("#", "K7", 12)) fails Refusal.too_many_pictures
}

// These crowd into a few cells and a few spots, so that they meet.
type Few = Int where 0 <= it < 4
data Attempt { ink: [Bool; 5], left: Few, across: Few, second: Second }

test "a picture never looks different after later ones" (attempts: List<Attempt>) {
  var mosaic = Wall(), hung = List<(Design, List<Bool>)>()
  for attempt in attempts {
    row = attempt.ink.map(is_dot => if is_dot { "#" } else { "." }).join("")
    next = design("{row}/#", "{hall.letter(attempt.across)}5", attempt.second, left: attempt.left)
    _ = mosaic.hang(next) catch _ { continue }
    seen = appearance(mosaic, next)
    for at, is_dot in next.frame.drawing.ink { expect seen[at] or not is_dot }
    hung.push((next, seen))
  }

  for (earlier, seen) in hung { expect appearance(mosaic, earlier) == seen }
}
