// When a look finds a picture, and when it only glimpses one.
part of hunt

// How far from its spot a picture can be found. The clue "burning" and the advice to take a step go
// by this too. The claims spell it out for themselves.
const finding_paces = 1

// A picture is seen when one flame lights nine tenths of its own tiles.
fn is_seen(picture: Picture, view: View) -> Bool {
  view.most_lit(picture.tiles) * 10 >= picture.tiles.size * 9
}

// Many pairs of eye and flame light the same tiles, so a picture may be glimpsed from a third of
// the floor. To find it, a visitor has to track down the place that its artist meant.
pub data Sightings { found: List<Int> = [], glimpsed: List<Int> = [] }

type Sighting = found | glimpsed | nothing_new

fn Finds.sighting(self, number: Int, picture: Picture, view: View, name: Name) -> Sighting {
  claim result == @due_sighting(number, picture, view, name)

  if not is_seen(picture, view) or @is_known_to(name, number, picture.design) {
    return :nothing_new
  }

  if view.eye.paces_to(picture.design.vantage.spot) <= finding_paces { :found } else { :glimpsed }
}

// The pictures in sight that this visitor doesn't know yet.
pub fn Finds.sightings(self, mosaic: Wall, view: View, name: Name) -> Sightings {
  // The next claims call `numbers`, which the prover won't assume returns. Without this one,
  // `sightings_agree` couldn't use them.
  claim mosaic.numbers() returns _

  claim result.found
    == mosaic.numbers().filter(number => @due_at(number, mosaic, view, name) == some(:found))
  claim result.glimpsed
    == mosaic.numbers().filter(number => @due_at(number, mosaic, view, name) == some(:glimpsed))
  claim every number: Int {
    result.found.has(number) == (@due_at(number, mosaic, view, name) == some(:found))
  }

  var found = List<Int>(), glimpsed = List<Int>()
  for number in mosaic.numbers() {
    seen = mosaic.pictures.read(number, picture => @sighting(number, picture, view, name))
    if seen == some(:found) { found.push(number) }
    if seen == some(:glimpsed) { glimpsed.push(number) }
  }

  Sightings { found, glimpsed }
}

// Whether the picture is up and hidden from this visitor, who is burning but isn't on its very
// spot.
pub fn Finds.is_a_step_away(self, mosaic: Wall, number: Int, name: Name, eye: Spot) -> Bool {
  design = (mosaic.pictures.get(number) else return false).design
  not @is_known_to(name, number, design) and 0 < eye.paces_to(design.vantage.spot) <= finding_paces
}

// ## For claims

pub spec fn paces_between(one: Spot, other: Spot) -> Int {
  max(one.across - other.across, other.across - one.across)
    + max(one.back - other.back, other.back - one.back)
}

// A find takes nine tenths of the tiles, and a pace at most. From further off it's a glimpse.
spec fn Finds.due_sighting(
  self,
  number: Int,
  picture: Picture,
  view: View,
  name: Name,
) -> Sighting {
  if not @hides(name, number, picture)
      or view.most_lit(picture.tiles) * 10 < picture.tiles.size * 9 {
    return :nothing_new
  }

  if paces_between(view.eye, picture.design.vantage.spot) <= 1 { :found } else { :glimpsed }
}

spec fn Finds.due_at(self, number: Int, mosaic: Wall, view: View, name: Name) -> Sighting? {
  @due_sighting(number, try mosaic.pictures.row(number), view, name)
}
