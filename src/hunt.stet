// Who has found which picture. This file has the saved finds, and the parts have the rule for
// making one, and what a hunter is told.
part sightings, wording, listing, finders, hunt_secrets

import time
import server/store
import ./guests { Name }
import ./hall { Spot }
import ./view { View }
import ./wall { Design, Picture, Title, Wall }

data Find { at: Moment }

// The keys are a picture's number and its finder's name. Those have limits, so this needs none.
pub type Finds { finds: store.Table<(Int, Text), Find> = store.Table() }
pub Finds is store.Tables

pub fn Finds.new() -> Finds { Finds {} }

pub fn Finds.record(edit self, number: Int, name: Name, at: Moment) {
  if not @finds.has((number, name)) { @finds.insert((number, name), Find { at }) }
}

pub fn Finds.has(self, number: Int, name: Name) -> Bool { @finds.has((number, name)) }

pub fn Finds.forget(edit self, number: Int) {
  claim @is_without(old self, number)

  _ = @finds.remove_range(:under(number))
}

// Whether no find has changed or gone, unless its picture has just come down. `before` has to be a
// copy from earlier in the same change.
pub fn Finds.keeps_all_of(self, before: Finds, wall_before: Wall, wall_after: Wall) -> Bool {
  @finds.all_changes(before.finds, (key, was, now) => {
    was is none
      or (now is none and wall_before.pictures.has(key.0) and not wall_after.pictures.has(key.0))
  })
}

pub fn Finds.is_known_to(self, name: Name, number: Int, design: Design) -> Bool {
  design.artist == name or @finds.has((number, name))
}

// ## For claims

// Whether this has every find of `was`, apart from one picture's, and no others.
pub spec fn Finds.is_without(self, was: Finds, number: Int) -> Bool {
  every key: (Int, Text) {
    if key.0 == number { @finds.row(key) is none } else { @finds.row(key) == was.finds.row(key) }
  }
}

// Whether every find is of a picture that's up.
pub spec fn Finds.are_on(self, mosaic: Wall) -> Bool {
  every key: (Int, Text) {
    @finds.row(key) is none or mosaic.pictures.row(key.0) is not none
  }
}

// Whether this visitor has neither drawn the picture nor found it.
pub spec fn Finds.hides(self, name: Name, number: Int, picture: Picture) -> Bool {
  picture.design.artist != name and @finds.row((number, name)) is none
}
