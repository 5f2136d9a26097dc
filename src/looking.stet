// The whole reply to one look at the wall, apart from the news of a find.
import ./guests { Name }
import ./hall { Second, Spot }
import ./hunt { Finds, Sightings }
import ./view { Flame, View }
import ./wall { Wall }

pub type Candle = carried | standing(Spot) | out

// Where the candle burns when its owner is at `spot`.
pub fn Candle.flame(self, spot: Spot) -> Spot? {
  match self {
    :carried => spot
    :standing(left_at) => left_at
    :out => none
  }
}

// `quarry` is the number of the picture that's being hunted.
pub data Onlooker { name: Name, spot: Spot, candle: Candle, quarry: Int? }

// `found` has the pictures that this look finds, which the caller has yet to save.
pub data Glance { wall: Text, notes: Text, found: List<Int> }

pub fn Glance.text(self) -> Text { @wall + @notes }

pub fn glance(mosaic: Wall, finds: Finds, you: Onlooker, others: [Spot], second: Second) -> Glance {
  sight = View(mosaic, you.spot, flames(you, others, second))
  Sightings { found, glimpsed } = finds.sightings(mosaic, sight, you.name)

  var notes = whereabouts(you, second)
  if you.quarry is some(number) and not found.has(number) {
    notes.add(hunt.clue(mosaic.picture(number), sight))
  }

  if not glimpsed.is_empty() { notes.add(hunt.glimpses(mosaic, glimpsed)) }
  Glance { wall: sight.draw(), notes, found }
}

fn flames(you: Onlooker, others: [Spot], second: Second) -> List<Flame> {
  var burning: List<Flame> = [Flame { bearer: :attendant, spot: hall.attendant(second) }]
  if you.candle.flame(you.spot) is some(spot) { burning.push(Flame { bearer: :you, spot }) }
  burning + others.map(spot => Flame { bearer: :other, spot })
}

fn whereabouts(you: Onlooker, second: Second) -> Text {
  candle = match you.candle {
    :carried => "in hand"
    :standing(spot) => "at {spot}"
    :out => "out"
  }

  "Moment {second}. You are at {you.spot}, your candle is {candle}, "
    + "the attendant is at {hall.attendant(second)}.\n"
}
