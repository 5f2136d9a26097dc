// The whole reply to one look at the wall, apart from the news of a find, and the end of a watch.
import ./guests { Name }
import ./hall { Heading, Second, Spot }
import ./hunt { Finds, Sightings }
import ./optics { Cell, Sight }
import ./view { Flame, View, all_count_as_lit, marks_are_true, place_on_screen }
import ./wall { Wall }

pub type Candle = carried | standing(Spot) | out

// Where the candle burns when its owner is at `spot`.
pub fn Candle.flame(self, spot: Spot) -> Spot? {
  match self {
    :carried => spot
    :standing(left_at) => left_at
    :out => none
  }
}

// `quarry` is the number of the picture that's being hunted.
pub data Onlooker { name: Name, spot: Spot, candle: Candle, quarry: Int? }

// `found` has the pictures that this look finds, which the caller has yet to save. If it says that
// the quarry is down, the caller has to end the hunt.
pub data Description { wall: Text, notes: Text, found: List<Int>, is_quarry_down: Bool }

pub fn describe(
  mosaic: Wall,
  finds: Finds,
  you: Onlooker,
  others: [Spot],
  second: Second,
) -> Description {
  // A cell has a mark just when one of its tiles reflects that flame to you.
  claim every cell: Cell {
    result.wall.bytes.get(place_on_screen(cell)) == true_mark(mosaic, you, others, second, cell)
  }

  // No picture is hidden for good. Whoever looks from its spot at its moment finds it.
  claim every number: Int {
    if mosaic.is_sound()
        and mosaic.pictures.row(number) is some(picture)
        and picture.design.vantage.spot == you.spot
        and picture.design.vantage.second == second {
      result.found.has(number) == finds.hides(you.name, number, picture)
    }
  }

  // Nobody finds a picture from more than a pace away.
  claim every number in result.found {
    mosaic.pictures.row(number) is some(picture)
      and hunt.paces_between(you.spot, picture.design.vantage.spot) <= 1
  }

  claim result.is_quarry_down
    == (you.quarry is some(number) and mosaic.pictures.row(number) is none)

  burning = flames(you, others, second)
  view = View(mosaic, you.spot, burning)
  prove every cell: Cell {
    view.mark(cell).bytes[0] == true_mark(mosaic, you, others, second, cell)
  } by {
    marks_are_true(view, mosaic, burning, cell)
  }

  prove every number: Int {
    if mosaic.is_sound()
        and mosaic.pictures.row(number) is some(picture)
        and picture.design.vantage.spot == you.spot
        and picture.design.vantage.second == second {
      view.most_lit(picture.tiles) == picture.tiles.size
    }
  } by {
    if mosaic.pictures.row(number) is some(picture) {
      all_count_as_lit(view, mosaic, burning, burning[0], picture.tiles)
    }
  }

  Sightings { found, glimpsed } = finds.sightings(mosaic, view, you.name)

  var notes = whereabouts(you, second)
  is_quarry_down = you.quarry is some(number) and not mosaic.pictures.has(number)
  if you.quarry is some(number) and not found.has(number) {
    notes.add(
      if is_quarry_down {
        "Picture {number} has been taken down.\n"
      } else {
        hunt.clue(mosaic.picture(number), view)
      }
    )
  }

  if not glimpsed.is_empty() { notes.add(hunt.glimpses(mosaic, glimpsed)) }
  Description { wall: view.draw(), notes, found, is_quarry_down }
}

// The end of a watch that found nothing. A hunter who is still burning can't be on the very spot,
// since a look from there finds the picture at its moment.
pub fn full_circle(mosaic: Wall, finds: Finds, you: Onlooker) -> Text {
  spec plain = "The attendant has come full circle.\n"
  spec advice = "Its spot is one pace from here. Take a step, and watch again.\n"

  // The advice has the same words for every way, and goes to just the hunters who need it.
  claim if you.quarry is some(number)
      and mosaic.pictures.row(number) is some(picture)
      and finds.hides(you.name, number, picture)
      and hunt.paces_between(you.spot, picture.design.vantage.spot) == 1 {
    result == plain + advice
  } else {
    result == plain
  }

  // The advice is true: one of the steps that the hunter can take leads to the very spot.
  claim if result != plain {
    you.quarry is some(number)
      and mosaic.pictures.row(number) is some(picture)
      and any heading: Heading {
        you.spot.walk(heading, 1) == some(picture.design.vantage.spot)
      }
  }

  var reply = "The attendant has come full circle.\n"
  if you.quarry is some(number) and finds.is_a_step_away(mosaic, number, you.name, you.spot) {
    reply.add("Its spot is one pace from here. Take a step, and watch again.\n")
  }

  reply
}

pub fn flames(you: Onlooker, others: [Spot], second: Second) -> List<Flame> {
  var burning: List<Flame> = [Flame { bearer: :attendant, spot: hall.attendant(second) }]
  if you.candle.flame(you.spot) is some(spot) { burning.push(Flame { bearer: :you, spot }) }
  burning + others.map(spot => Flame { bearer: :other, spot })
}

fn whereabouts(you: Onlooker, second: Second) -> Text {
  candle = match you.candle {
    :carried => "in hand"
    :standing(spot) => "at {spot}"
    :out => "out"
  }

  "Moment {second}. You are at {you.spot}, your candle is {candle}, "
    + "the attendant is at {hall.attendant(second)}.\n"
}

spec fn true_mark(mosaic: Wall, you: Onlooker, others: [Spot], second: Second, cell: Cell) -> u8 {
  (patch, eye) = (mosaic.patch(cell), you.spot)
  if patch.shines(cell, Sight { eye, flame: hall.attendant(second) }) { return '#' }
  if you.candle is :carried and patch.shines(cell, Sight { eye, flame: eye }) { return '*' }
  if you.candle is :standing(flame) and patch.shines(cell, Sight { eye, flame }) { return '*' }
  if any flame in others { patch.shines(cell, Sight { eye, flame }) } { '.' } else { ' ' }
}
