// Who has found which picture, and what a hunter may be told about the rest.
part finders, hunt_secrets

import time
import server/store
import ./guests { Name }
import ./hall { Spot }
import ./view { View }
import ./wall { Design, Picture, Title, Wall }

const page_size = 20
const max_glimpses_named = 3
const finding_paces = 1

data Find { at: Moment }

// The keys are a picture's number and its finder's name. Those have limits, so this needs none.
pub type Finds { finds: store.Table<(Int, Text), Find> = store.Table() }
pub Finds is store.Tables

pub fn Finds.new() -> Finds { Finds {} }

pub fn Finds.record(edit self, number: Int, name: Name, at: Moment) {
  if not @finds.has((number, name)) { @finds.insert((number, name), Find { at }) }
}

pub fn Finds.has(self, number: Int, name: Name) -> Bool { @finds.has((number, name)) }

pub fn Finds.forget(edit self, number: Int) {
  claim @is_without(old self, number)

  _ = @finds.remove_range(:under(number))
}

// Whether no find has changed or gone, unless its picture has just come down. `before` has to be a
// copy from earlier in the same change.
pub fn Finds.keeps_all_of(self, before: Finds, wall_before: Wall, wall_after: Wall) -> Bool {
  @finds.all_changes(before.finds, (key, was, now) => {
    was is none
      or (now is none and wall_before.pictures.has(key.0) and not wall_after.pictures.has(key.0))
  })
}

pub fn Finds.is_known_to(self, name: Name, number: Int, design: Design) -> Bool {
  design.artist == name or @finds.has((number, name))
}

// A picture is seen when one flame lights nine tenths of its own tiles.
fn is_seen(picture: Picture, view: View) -> Bool {
  view.most_lit(picture.tiles) * 10 >= picture.tiles.size * 9
}

// Many pairs of eye and flame light the same tiles, so a picture may be glimpsed from a third of
// the floor. To find it, a visitor has to track down the place that its artist meant.
pub data Sightings { found: List<Int> = [], glimpsed: List<Int> = [] }

type Sighting = found | glimpsed | nothing_new

fn Finds.sighting(self, number: Int, picture: Picture, view: View, name: Name) -> Sighting {
  claim result == @due_sighting(number, picture, view, name)

  if not is_seen(picture, view) or @is_known_to(name, number, picture.design) {
    return :nothing_new
  }

  if view.eye.paces_to(picture.design.vantage.spot) <= finding_paces { :found } else { :glimpsed }
}

// The pictures in sight that this visitor doesn't know yet.
pub fn Finds.sightings(self, mosaic: Wall, view: View, name: Name) -> Sightings {
  claim mosaic.numbers() returns _
  claim result.found
    == mosaic.numbers().filter(number => @due_at(number, mosaic, view, name) == some(:found))
  claim result.glimpsed
    == mosaic.numbers().filter(number => @due_at(number, mosaic, view, name) == some(:glimpsed))
  claim every number: Int {
    result.found.has(number) == (@due_at(number, mosaic, view, name) == some(:found))
  }

  var found = List<Int>(), glimpsed = List<Int>()
  for number in mosaic.numbers() {
    seen = mosaic.pictures.read(number, picture => @sighting(number, picture, view, name))
    if seen == some(:found) { found.push(number) }
    if seen == some(:glimpsed) { glimpsed.push(number) }
  }

  Sightings { found, glimpsed }
}

// A title's own double quotes become single ones, or the rest of it could pass for our words.
fn quoted(title: Title) -> Text { "\"{title.replace("\"", "'")}\"" }

pub fn glimpses(mosaic: Wall, numbers: [Int]) -> Text {
  claim result.bytes.count_of('"') == 2 * min(numbers.size, 3)

  titles = numbers.first_items(max_glimpses_named).map(number => {
    "{quoted(mosaic.picture(number).design.title)} (hunt {number})"
  })

  prove every title in titles { title.bytes.count_of('"') == 2 }
  proof quotes_add_up(titles)
  "You glimpse {titles.join(", ")}, meant to be seen from elsewhere.\n"
}

pub fn caption(number: Int, design: Design, is_known: Bool) -> Text {
  claim result.bytes.count_of('"') == 2

  place = if is_known { design.vantage.describe() } else { "hidden" }
  "{number}. {quoted(design.title)} by {design.artist}: {place}"
}

// The caption of a picture that you haven't found says nothing about where or when to look.
pub proof fn caption_keeps_the_secret(number: Int, one: Design, other: Design) {
  require one.title == other.title, one.artist == other.artist
  claim caption(number, one, false) == caption(number, other, false)
}

pub fn Finds.list(self, mosaic: Wall, name: Name, first: Int) -> Text {
  numbers = mosaic.numbers()
  @list_page(@entries(mosaic, name, page(numbers, first)), numbers, name, first)
}

fn page(numbers: [Int], first: Int) -> List<Int> {
  copy numbers.filter(number => first <= number).first_items(page_size)
}

fn Finds.entries(self, mosaic: Wall, name: Name, numbers: [Int]) -> List<Text?> {
  claim result.size == numbers.size
  claim every at, number in numbers { result[at] == @entry(mosaic, name, number) }

  numbers.map(number => @entry(mosaic, name, number))
}

// A picture's line in the list, or none if it isn't up.
pub fn Finds.entry(self, mosaic: Wall, name: Name, number: Int) -> Text? {
  design = (try mosaic.pictures.get(number)).design
  caption(number, design, @is_known_to(name, number, design))
    + " ({@finds.count_under(number).with_noun("finder", "finders")})\n"
}

fn Finds.list_page(self, entries: [Text?], numbers: [Int], name: Name, first: Int) -> Text {
  var text = ""
  for entry in entries {
    text.add(entry else panic("a page has only pictures that are up"))
  }

  found = numbers.count(number => @finds.has((number, name)))
  text.add("You have found {found} of {numbers.size}. For clues to one, type: hunt NUMBER\n")
  if numbers.filter(number => first <= number).get(page_size) is some(next) {
    text.add("For more, type: list {next}\n")
  }

  text
}

table warmth(paces: Int) -> Str {
  0..=1   => "burning"  // Near enough to find it.
  2..=3   => "hot"
  4..=6   => "warm"
  7..=11  => "cool"
  12..=18 => "cold"
  else    => "freezing"
}

pub fn clue(picture: Picture, view: View) -> Text {
  claim result.bytes.count_of('"') == 2

  "Hunting {quoted(picture.design.title)}: {warmth(view.eye.paces_to(picture.design.vantage.spot))}. "
    + "{view.most_lit(picture.tiles)} of its {picture.tiles.size} tiles glint.\n"
}

// Whether the picture is up, is hidden from this visitor, and has its spot one pace from `eye`.
pub fn Finds.is_a_step_away(self, mosaic: Wall, number: Int, name: Name, eye: Spot) -> Bool {
  design = (mosaic.pictures.get(number) else return false).design
  not @is_known_to(name, number, design) and eye.paces_to(design.vantage.spot) == 1
}

// ## For claims

// Whether this has every find of `was`, apart from one picture's, and no others.
pub spec fn Finds.is_without(self, was: Finds, number: Int) -> Bool {
  every key: (Int, Text) {
    if key.0 == number { @finds.row(key) is none } else { @finds.row(key) == was.finds.row(key) }
  }
}

// Whether every find is of a picture that's up.
pub spec fn Finds.are_on(self, mosaic: Wall) -> Bool {
  every key: (Int, Text) {
    @finds.row(key) is none or mosaic.pictures.row(key.0) is not none
  }
}

// Whether this visitor has neither drawn the picture nor found it.
pub spec fn Finds.hides(self, name: Name, number: Int, picture: Picture) -> Bool {
  picture.design.artist != name and @finds.row((number, name)) is none
}

pub spec fn paces_between(one: Spot, other: Spot) -> Int {
  max(one.across - other.across, other.across - one.across)
    + max(one.back - other.back, other.back - one.back)
}

// A find takes nine tenths of the tiles, and a pace at most. From further off it's a glimpse.
spec fn Finds.due_sighting(
  self,
  number: Int,
  picture: Picture,
  view: View,
  name: Name,
) -> Sighting {
  if not @hides(name, number, picture)
      or view.most_lit(picture.tiles) * 10 < picture.tiles.size * 9 {
    return :nothing_new
  }

  if paces_between(view.eye, picture.design.vantage.spot) <= 1 { :found } else { :glimpsed }
}

spec fn Finds.due_at(self, number: Int, mosaic: Wall, view: View, name: Name) -> Sighting? {
  @due_sighting(number, try mosaic.pictures.row(number), view, name)
}

proof fn quotes_add_up(titles: [Text]) {
  require every title in titles { title.bytes.count_of('"') == 2 }
  claim titles.join(", ").bytes.count_of('"') == 2 * titles.size

  if titles.size > 1 {
    quotes_add_up(titles[1..])
    quotes_add_up(titles[..titles.size - 1])
  }
}
