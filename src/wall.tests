import ./samples { Attempt, Few, ann, design, hang_copies, row_of }

fn claimed_tiles(mosaic: Wall) -> Int {
  mosaic.patches.all().values().sum(it => it.tilts.count(tilt => tilt != flat))
}

// What glints inside a design's frame, from its own vantage.
fn appearance(mosaic: Wall, of: Design) -> List<Bool> {
  List.filled_by(of.frame.drawing.ink.size, at => {
    cell = of.frame.cell(at)
    not mosaic.patch(cell).glinting_slots(cell, of.vantage.sight()).is_empty()
  })
}

test "two pictures interleave in the same cells" {
  var mosaic = Wall()
  (cross, ring) = (design("#.#/.#./#.#", "D5", 3), design("###/#.#/###", "T9", 25))
  expect mosaic.hang(cross) == 1 and mosaic.hang(ring) == 2
  expect appearance(mosaic, cross) == cross.frame.drawing.ink
  expect appearance(mosaic, ring) == ring.frame.drawing.ink
  expect claimed_tiles(mosaic) == 5 + 8
}

test "pictures share the tiles whose angles agree" {
  var mosaic = Wall()
  _ = mosaic.hang(design("####", "K7", 12))
  _ = mosaic.hang(design("####", "L7", 11, left: 32))
  expect claimed_tiles(mosaic) == 6
}

test "a drawing that would fill in another's blank is refused whole" {
  var mosaic = Wall()
  _ = mosaic.hang(design("#.#", "K7", 12))
  before = mosaic.patches.all().to_list()
  expect mosaic.hang(design("####", "K7", 12, left: 28)) fails Refusal.too_few_tiles
  expect mosaic.patches.all().to_list() == before and mosaic.pictures.size() == 1
}

test "the wall takes a thousand pictures" {
  var mosaic = Wall()
  for number in 1..=1_000 { expect mosaic.hang(design("#", "K7", 12)) == number }
  expect mosaic.hang(design("#", "K7", 12)) fails Refusal.too_many_pictures
}

test "a picture never looks different after later ones" (attempts: List<Attempt<Few, Second>>) {
  var mosaic = Wall(), hung = List<(Design, List<Bool>)>()
  for attempt in attempts {
    next = design("{attempt.row()}/#", attempt.spot(), attempt.second, left: attempt.left)
    _ = mosaic.hang(next) catch _ { continue }
    seen = appearance(mosaic, next)
    for at, is_dot in next.frame.drawing.ink { expect seen[at] or not is_dot }
    hung.push((next, seen))
  }

  for (earlier, seen) in hung { expect appearance(mosaic, earlier) == seen }
}

// ## Taking down

test "a picture comes down for its artist or the keeper, and for nobody else" {
  var mosaic = Wall()
  _ = mosaic.hang(design("#.#", "K7", 12))
  for keeper in [none, some(Name("ann")), some(Name("cy"))] {
    expect mosaic.take_down(1, Remover { name: "bo", keeper }) fails Denial.no_right
  }

  expect mosaic.take_down(2, ann) fails Denial.no_such_picture
  expect mosaic.numbers() == [1] and claimed_tiles(mosaic) == 2

  by = each(ann, Remover { name: "ann", keeper: "bo" }, Remover { name: "bo", keeper: "bo" })
  expect mosaic.take_down(1, by).freed == 2
  expect mosaic.take_down(1, by) fails Denial.no_such_picture
}

test "a full wall takes another picture once one is down, under a new number" {
  var mosaic = Wall()
  hang_copies(edit mosaic, design("#", "K7", 12), 1_000)
  _ = mosaic.take_down(each(1, 1_000), ann)
  expect mosaic.hang(design("#", "K7", 12)) == 1_001
  expect mosaic.hang(design("#", "K7", 12)) fails Refusal.too_many_pictures
}

// A few spots and moments, so that pictures often share tiles and blanks.
data Work { ink: [Bool; 3], left: Few, across: Few, is_later: Bool }
type Step = hang(Work) | hang_two(Work, Work) | take_down(Few)

fn Work.design(self) -> Design {
  from = "{hall.letter(@across * @across)}5"
  design("{row_of(@ink)}#", from, 12 + Int(@is_later), left: @left, top: 0)
}

// A plain model of the wall: just the pictures that are up, and their tiles' tilts.
data Hung { number: Int, design: Design, tiles: List<(Tile, Tilt)> }
type Model { up: List<Hung> = [], last_number: Int = 0 }

fn Model.tilt(self, tile: Tile) -> Tilt? {
  @up.flat_map(hung => copy hung.tiles).first_where(used => used.0 == tile).map(used => used.1)
}

fn Model.blanks(self, cell: Cell) -> Set<Sight> {
  Set.of(@up.filter_map(hung => {
    frame = hung.design.frame
    if frame.drawing.ink.get(cell - frame.left) == false {
      hung.design.vantage.sight()
    } else {
      none
    }
  }))
}

fn Model.hang(edit self, edit mosaic: Wall, next: Design) {
  number = mosaic.hang(next) catch _ { return }
  @last_number += 1
  expect number == @last_number

  tiles = mosaic.picture(number).tiles.map(tile => (tile, mosaic.patch(tile.cell).tilts[tile.slot]))
  for (tile, tilt) in tiles {
    expect optics.glints(tile, tilt, next.vantage.sight())
    if @tilt(tile) is none {
      for slot in 0..tile.slot { expect @tilt(Tile { ..tile, slot }) is not none }
      expect @blanks(tile.cell).all(blank => not optics.glints(tile, tilt, blank))
    }
  }

  @up.push(Hung { number, design: next, tiles })
}

fn Model.take_down(edit self, edit mosaic: Wall, at: Int) {
  gone = @up.remove(at)
  kept = gone.tiles.count(used => @tilt(used.0) is not none)
  expect mosaic.take_down(gone.number, ann)
    == Removal { design: gone.design, freed: gone.tiles.size - kept, kept }
}

fn Model.check(self, mosaic: Wall) {
  expect mosaic.numbers() == @up.map(hung => hung.number)
  for hung in @up {
    expect hung.tiles.all(((tile, tilt)) => mosaic.patch(tile.cell).tilt(tile.slot) == tilt)
  }

  for cell in 0..7 {
    expect Set.of(mosaic.patch(cell).blanks) == @blanks(cell)
    for slot in 0..18 {
      expect mosaic.patch(cell).tilt(slot) == (@tilt(Tile { cell, slot }) else flat)
    }
  }
}

test "the wall has just the tiles and blanks of the pictures that are up" (steps: [Step; 12]) {
  var mosaic = Wall(), model = Model {}
  for step in steps {
    match step {
      :hang(work) => model.hang(edit mosaic, work.design())
      :hang_two(one, other) => for work in [one, other] { model.hang(edit mosaic, work.design()) }
      :take_down(at) => if at < model.up.size { model.take_down(edit mosaic, at) }
    }

    model.check(mosaic)
  }

  while not model.up.is_empty() {
    model.take_down(edit mosaic, 0)
    model.check(mosaic)
  }
}
