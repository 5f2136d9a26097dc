// How a picture is named to a visitor: in a caption, a glimpse and a hunter's clue.
part of hunt

const max_glimpses_named = 3

// A title's own double quotes become single ones, or the rest of it could pass for our words.
fn quoted(title: Title) -> Text { "\"{title.replace("\"", "'")}\"" }

pub fn caption(number: Int, design: Design, is_known: Bool) -> Text {
  claim result.bytes.count_of('"') == 2

  place = if is_known { design.vantage.describe() } else { "hidden" }
  "{number}. {quoted(design.title)} by {design.artist}: {place}"
}

pub fn glimpses(mosaic: Wall, numbers: [Int]) -> Text {
  claim result.bytes.count_of('"') == 2 * min(numbers.size, 3)

  titles = numbers.first_items(max_glimpses_named).map(number => {
    "{quoted(mosaic.picture(number).design.title)} (hunt {number})"
  })

  prove every title in titles { title.bytes.count_of('"') == 2 }
  proof quotes_add_up(titles)
  "You glimpse {titles.join(", ")}, meant to be seen from elsewhere.\n"
}

table warmth(paces: Int) -> Str {
  0..=1   => "burning"  // Near enough to find it.
  2..=3   => "hot"
  4..=6   => "warm"
  7..=11  => "cool"
  12..=18 => "cold"
  else    => "freezing"
}

pub fn clue(picture: Picture, view: View) -> Text {
  claim result.bytes.count_of('"') == 2

  "Hunting {quoted(picture.design.title)}: {warmth(view.eye.paces_to(picture.design.vantage.spot))}. "
    + "{view.most_lit(picture.tiles)} of its {picture.tiles.size} tiles glint.\n"
}

// ## For claims

proof fn quotes_add_up(titles: [Text]) {
  require every title in titles { title.bytes.count_of('"') == 2 }
  claim titles.join(", ").bytes.count_of('"') == 2 * titles.size

  if titles.size > 1 {
    quotes_add_up(titles[1..])
    quotes_add_up(titles[..titles.size - 1])
  }
}
