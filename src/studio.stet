// An artist's commands: trying a drawing on the wall, and hanging it.
import error
import server/rate
import server/rules
import ./complaints { Complaint }
import ./drawing { Drawing }
import ./guests { Name }
import ./placing { Proposal }
import ./protocol { Placement }
import ./state { database }
import ./wall { Design, Title, Wall }

const wall_is_full = "the wall holds {wall.max_pictures} pictures already"

pub data Sketch { title: Title, drawing: Drawing }

// Names are free, so pictures are counted for each address.
pub data Quota { address: Text, pictures_per_day: Int }

pub fn sketch(title: Title, rows: [Text]) -> Sketch {
  parsed = drawing.parse(rows) catch flaw {
    reason = match flaw {
      :too_wide => "is over {drawing.max_width} wide"
      :too_tall => "is over {drawing.max_height} tall"
      :strange_mark => "has marks other than #, . and space"
      :no_dots => "has no dots"
    }

    fail Complaint { text: "That drawing {reason}." }
  }

  Sketch { title, drawing: parsed }
}

fn propose(mosaic: Wall, work: Sketch, placement: Placement) -> Proposal {
  (left, top) =
    placement.corner else return placing.anywhere(mosaic, work.drawing, placement.vantage)
  frame = work.drawing.framed_at(left, top)
    else fail Complaint { text: "The drawing would stick out past the edge of the wall." }
  placing.at(mosaic, frame, placement.vantage)
}

// Anyone who glimpses a picture sees where it is on the wall. So the place that's picked for it
// depends on its spot and moment only through which cells glint or could take a dot.
pub proof fn place_keeps_secrets(mosaic: Wall, work: Sketch, one: Placement, other: Placement) {
  require one.corner == other.corner
  require placing.offers_agree(mosaic, one.vantage.sight(), mosaic, other.vantage.sight())
  claim if propose(mosaic, work, one) returns a and propose(mosaic, work, other) returns b {
    a == b
  }
}

fn summary(proposal: Proposal) -> Text {
  proposal.draw()
    + "{proposal.count(:fresh)} fresh (#), {proposal.count(:shared)} shared (=), "
    + "{proposal.count(:lacking)} without a tile (X), {proposal.count(:stray)} stray (?).\n"
}

pub fn preview(mosaic: Wall, work: Sketch, placement: Placement) -> Text {
  proposal = propose(mosaic, work, placement)
  if mosaic.is_full() { return "It would be refused: {wall_is_full}.\n" }
  if proposal.count(:lacking) > 0 { return summary(proposal) + "It would be refused.\n" }

  (vantage, frame) = (placement.vantage, proposal.frame)
  summary(proposal)
    + "To hang it: hang {vantage.spot} {vantage.second} {frame.left + 1} {frame.top + 1}\n"
}

// Replies once the picture is on disk. A refusal is a Complaint.
pub fn hang(artist: Name, work: Sketch, placement: Placement, quota: Quota) -> Text {
  limit = rate.Rate {
    name: "pictures",
    n: 1,
    per: 24h,
    burst: 1,
    multiplier: quota.pictures_per_day,
  }

  receipt = rate.try_charge(limit, quota.address, 1)
    else fail Complaint { text: "Your address has hung its share of pictures for now." }

  reply = save(artist, work, placement) catch complaint {
    rate.refund(limit, take receipt)
    fail complaint
  }

  rate.commit(take receipt)
  reply
}

// Returns the whole reply. A refusal is a Complaint.
pub fn hang_on(edit mosaic: Wall, artist: Name, work: Sketch, placement: Placement) -> Text {
  // Whatever the complaint, the wall is untouched.
  claim if fails { identical(mosaic, old mosaic) }

  // What's hung is what the artist asked for, and at their corner if they gave one.
  claim if succeeds {
    mosaic.pictures.row((old mosaic).last_number() + 1) is some(picture)
      and mosaic.holds(picture)
      and picture.design.title == work.title
      and picture.design.artist == artist
      and picture.design.vantage == placement.vantage
      and picture.design.frame.drawing == work.drawing
      and if placement.corner is some((left, top)) {
        picture.design.frame.left == left and picture.design.frame.top == top
      }
  }

  // It goes in the place that a preview proposes, and is refused only if there's no room there.
  claim if propose(old mosaic, work, placement) returns proposed {
    succeeds
        == (old mosaic.pictures.size() < 1_000
          and (old mosaic).has_offers(proposed.frame, placement.vantage.sight()))
      and if succeeds {
        mosaic.pictures.row((old mosaic).last_number() + 1)?.design.frame == some(proposed.frame)
      }
  }

  proposal = propose(mosaic, work, placement)
  design = Design { title: work.title, artist, vantage: placement.vantage, frame: proposal.frame }
  number = mosaic.hang(design) catch refusal {
    reason = match refusal {
      :too_few_tiles => "{summary(proposal)}Refused: too few tiles. Try another spot or moment."
      :too_many_pictures => "Refused: {wall_is_full}."
    }

    fail Complaint { text: "{reason} The wall is untouched." }
  }

  summary(proposal) + "Hung as picture {number}, to be seen from {placement.vantage.describe()}.\n"
}

fn save(artist: Name, work: Sketch, placement: Placement) -> Text {
  database.change(
    rules.no_caller(),
    (state, _) => hang_on(edit state.wall, artist, work, placement),
  ) catch error.Error(failure) {
    Log.line("can't save a picture: {failure}")
    fail complaints.unsaved("picture", failure)
  }
}
