// How a picture is named to a visitor: in a caption, a glimpse and a hunter's clue.
part of hunt

const max_glimpses_named = 3

// A title's own double quotes become single ones, or the rest of it could pass for our words.
fn quoted(title: Title) -> Text { "\"{title.replace("\"", "'")}\"" }

pub fn caption(number: Int, design: Design, is_known: Bool) -> Text {
  claim result.bytes.count_of('"') == 2

  place = if is_known { design.vantage.describe() } else { "hidden" }
  "{number}. {quoted(design.title)} by {design.artist}: {place}"
}

pub fn glimpses(mosaic: Wall, numbers: [Int]) -> Text {
  claim result.bytes.count_of('"') == 2 * min(numbers.size, 3)

  titles = numbers.first_items(max_glimpses_named).map(number => {
    "{quoted(mosaic.picture(number).design.title)} (hunt {number})"
  })

  prove every title in titles { title.bytes.count_of('"') == 2 }
  proof quotes_add_up(titles)
  "You glimpse {titles.join(", ")}, meant to be seen from elsewhere.\n"
}

// A find can only be made where it's burning. But it takes nine tenths of the tiles too, and a pace
// from the spot, the attendant may never light that many.
fn warmth(paces: Int) -> Str {
  if paces <= finding_paces { return "burning" }
  if paces <= 3 { return "hot" }
  if paces <= 6 { return "warm" }
  if paces <= 11 { return "cool" }
  if paces <= 18 { "cold" } else { "freezing" }
}

pub fn clue(picture: Picture, view: View) -> Text {
  claim result.bytes.count_of('"') == 2

  "Hunting {quoted(picture.design.title)}: {warmth(view.eye.paces_to(picture.design.vantage.spot))}. "
    + "{view.most_lit(picture.tiles)} of its {picture.tiles.size} tiles glint.\n"
}

// ## For claims

proof fn quotes_add_up(titles: [Text]) {
  require every title in titles { title.bytes.count_of('"') == 2 }
  claim titles.join(", ").bytes.count_of('"') == 2 * titles.size

  if titles.size > 1 {
    quotes_add_up(titles[1..])
    quotes_add_up(titles[..titles.size - 1])
  }
}
