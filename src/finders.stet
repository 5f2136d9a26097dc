// Who found a picture first, and when.
part of hunt

const max_finders_shown = 10

// `at` is a whole second.
data Finder { at: Moment, name: Text }

fn Finder.is_before(self, other: Finder) -> Bool {
  @at < other.at or (@at == other.at and @name < other.name)
}

// A picture may have 100,000 finders, so this keeps only the earliest as it goes through them.
fn Finds.earliest(self, number: Int) -> List<Finder> {
  var earliest = List<Finder>()
  for row in @finds.all().under(number) {
    finder = Finder { at: row.value().at.round_down(1s), name: row.key().1 }
    place = earliest.partition_point(other => other.is_before(finder))
    if place < max_finders_shown {
      earliest.insert(place, finder)
      earliest.truncate(max_finders_shown)
    }
  }

  earliest
}
