// Who found a picture first, and when.
part of hunt

const max_finders_shown = 10

// `at` is a whole second.
data Finder { at: Moment, name: Text }

fn Finder.is_before(self, other: Finder) -> Bool {
  @at < other.at or (@at == other.at and @name < other.name)
}

// A picture may have 100,000 finders, so this keeps only the earliest as it goes through them.
fn Finds.earliest(self, number: Int) -> List<Finder> {
  var earliest = List<Finder>()
  for row in @finds.all().under(number) {
    finder = Finder { at: row.value().at.round_down(1s), name: row.key().1 }
    place = earliest.partition_point(other => other.is_before(finder))
    if place < max_finders_shown {
      earliest.insert(place, finder)
      earliest.truncate(max_finders_shown)
    }
  }

  earliest
}

// The reply to `finders`, or none if the picture isn't up.
pub fn Finds.finders(self, mosaic: Wall, name: Name, number: Int) -> Text? {
  entry = try @entry(mosaic, name, number)
  shown = @earliest(number)
  if shown.is_empty() { return "{entry}Nobody has found it yet.\n" }

  is_known = @is_known_to(name, number, mosaic.picture(number).design)
  lines = shown.map(finder => finder.line(is_known)).join("")
  more = @finds.count_under(number) - shown.size
  entry + lines + if more > 0 { "And {more} more.\n" } else { "" }
}

// A find by the attendant's flame is made at the picture's moment, which is the clock's second
// hand. So the time is as secret as the moment. Even its minute would narrow the moment down.
fn Finder.line(self, is_known: Bool) -> Text {
  if not is_known { return "Found by {@name} at a hidden time.\n" }
  "Found by {@name} on {time.date(@at)} at {time.time_of_day(@at)} UTC.\n"
}
