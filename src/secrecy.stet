// Proves what a visitor can't learn about a picture that they haven't found. Nothing calls this.
//
// Each proof takes two walls that differ in the spots and moments of such pictures, and shows that
// a whole reply is the same for both. So that reply can't have told the visitor which it was.
//
// The walls' tilts and reserved blanks may differ too, since a blank is stored with its picture's
// spot and flame, and a tilt is aimed by them. They only have to agree in what the visitor may see.
import ./complaints { Complaint }
import ./guests { Name }
import ./hall { Second, Spot }
import ./hunt { Finds, are_equally_near, band, differ_only_in_secrets }
import ./looking { Onlooker }
import ./optics { Tile }
import ./placing
import ./protocol { Placement }
import ./remove_command
import ./studio { Sketch }
import ./view { View, glints_agree, views_agree }
import ./wall { Remover, Wall }

// The list tells nothing about a hidden spot or moment.
pub proof fn list_keeps_secrets(one: Wall, other: Wall, finds: Finds, name: Name, first: Int) {
  require differ_only_in_secrets(one, other, finds, name)
  claim if finds.list(one, name, first) returns reply
      and finds.list(other, name, first) returns other_reply {
    reply == other_reply
  }

  hunt.lists_agree(one, other, finds, name, first)
}

// Nor do a picture's finders. The time of a find can be the picture's moment, so the finds may
// differ too, in all but how many there are and who the first ten were.
pub proof fn finders_keep_secrets(
  one: Wall,
  other: Wall,
  finds: Finds,
  other_finds: Finds,
  name: Name,
  number: Int,
) {
  require differ_only_in_secrets(one, other, finds, name)
  require one.pictures.row(number) is some(picture)
    and finds.hides(name, number, picture)
    and other_finds.hides(name, number, picture)
  require hunt.have_same_finders(finds, other_finds, number)
  claim if finds.finders(one, name, number) returns reply
      and other_finds.finders(other, name, number) returns other_reply {
    reply == other_reply
  }

  hunt.hidden_lines_agree(finds, other_finds, number)
  prove if finds.entry(one, name, number) returns line
      and other_finds.entry(other, name, number) returns other_line {
    line == other_line
  }
}

// Beyond which tiles glint, a look, with its clue and its glimpses, tells nothing about a hidden
// moment. Of a hidden spot, it tells only the band of the one that's being hunted, and whether a
// picture that's in sight is within a pace.
pub proof fn look_keeps_secrets(
  one: Wall,
  other: Wall,
  finds: Finds,
  you: Onlooker,
  others: [Spot],
  second: Second,
) {
  require differ_only_in_secrets(one, other, finds, you.name)
  require glints_agree(one, other, you.spot, looking.flames(you, others, second))
  require are_equally_near(one, other, View(one, you.spot, looking.flames(you, others, second)))
  require if you.quarry is some(number) {
    band(one, number, you.spot) == band(other, number, you.spot)
  }

  claim if looking.describe(one, finds, you, others, second) returns reply
      and looking.describe(other, finds, you, others, second) returns other_reply {
    reply == other_reply
  }

  burning = looking.flames(you, others, second)
  views_agree(one, other, you.spot, burning)
  view = View(one, you.spot, burning)
  hunt.sightings_agree(one, other, finds, you.name, view)
  hunt.glimpses_agree(one, other, finds, you.name, finds.sightings(one, view, you.name).glimpsed)
  if you.quarry is some(number) { hunt.clues_agree(one, other, finds, you.name, number, view) }
}

// The end of a watch tells only whether the hunted spot is one pace away, and never which way.
pub proof fn advice_keeps_secrets(one: Wall, other: Wall, finds: Finds, you: Onlooker) {
  require differ_only_in_secrets(one, other, finds, you.name)
  require if you.quarry is some(number)
      and one.pictures.row(number) is some(a)
      and other.pictures.row(number) is some(b) {
    (hunt.paces_between(you.spot, a.design.vantage.spot) == 1)
      == (hunt.paces_between(you.spot, b.design.vantage.spot) == 1)
  }

  claim if looking.full_circle(one, finds, you) returns reply
      and looking.full_circle(other, finds, you) returns other_reply {
    reply == other_reply
  }
}

type Outcome = replied(Text) | refused(Complaint)

fn preview(mosaic: Wall, work: Sketch, placement: Placement) -> Outcome {
  :replied(studio.preview(mosaic, work, placement) catch complaint { return :refused(complaint) })
}

// A preview tells only which cells glint for its own vantage, which could take a dot, and how many
// pictures there are.
pub proof fn preview_keeps_secrets(one: Wall, other: Wall, work: Sketch, placement: Placement) {
  require placing.offers_agree(one, placement.vantage.sight(), other, placement.vantage.sight())
  require one.pictures.size() == other.pictures.size()
  claim if preview(one, work, placement) returns reply
      and preview(other, work, placement) returns other_reply {
    reply == other_reply
  }

  placing.surveys_agree(one, placement.vantage.sight(), other, placement.vantage.sight())
}

fn hang(take mosaic: Wall, artist: Name, work: Sketch, placement: Placement) -> Outcome {
  // allow(lost-edit): only the reply matters here.
  reply = studio.hang_on(edit mosaic, artist, work, placement) catch complaint {
    return :refused(complaint)
  }

  :replied(reply)
}

// So does the reply to a hang, whether or not it's a refusal, apart from the next number.
pub proof fn hang_keeps_secrets(
  one: Wall,
  other: Wall,
  artist: Name,
  work: Sketch,
  placement: Placement,
) {
  require placing.offers_agree(one, placement.vantage.sight(), other, placement.vantage.sight())
  require one.pictures.size() == other.pictures.size(), one.taken_down == other.taken_down
  claim if hang(one, artist, work, placement) returns reply
      and hang(other, artist, work, placement) returns other_reply {
    reply == other_reply
  }

  placing.surveys_agree(one, placement.vantage.sight(), other, placement.vantage.sight())
}

fn ask_to_remove(mosaic: Wall, finds: Finds, number: Int, by: Remover) -> Outcome {
  :replied(remove_command.ask(mosaic, finds, number, by) catch complaint {
    return :refused(complaint)
  })
}

// Asking about a picture tells nothing about a hidden spot or moment, even to the keeper.
pub proof fn asking_keeps_secrets(one: Wall, other: Wall, finds: Finds, number: Int, by: Remover) {
  require differ_only_in_secrets(one, other, finds, by.name)
  claim if ask_to_remove(one, finds, number, by) returns reply
      and ask_to_remove(other, finds, number, by) returns other_reply {
    reply == other_reply
  }
}

fn remove(take mosaic: Wall, number: Int, by: Remover) -> Outcome {
  // allow(lost-edit): only the reply matters here.
  removal = mosaic.take_down(number, by) catch denial {
    return :refused(remove_command.complaint(denial))
  }

  :replied(remove_command.report(number, removal))
}

// Nor does taking it down, beyond which of its tiles other pictures use.
pub proof fn removal_keeps_secrets(one: Wall, other: Wall, finds: Finds, number: Int, by: Remover) {
  require differ_only_in_secrets(one, other, finds, by.name)
  claim if remove(one, number, by) returns reply and remove(other, number, by) returns other_reply {
    reply == other_reply
  }

  prove every tile: Tile {
    one.uses_besides(number, tile) == other.uses_besides(number, tile)
  }
}
