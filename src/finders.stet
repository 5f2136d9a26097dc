// Who found a picture first, and when.
part of hunt

const max_finders_shown = 10

// `second` counts whole seconds from the start of 1970.
data Finder { second: Int, name: Text }

fn Finder.is_before(self, other: Finder) -> Bool {
  @second < other.second or (@second == other.second and @name < other.name)
}

// A picture may have 100,000 finders, so this keeps only the earliest as it goes through them.
fn Finds.earliest(self, number: Int) -> List<Finder> {
  // There are ten, or all of them if there are fewer. Each found this picture, in that second.
  claim result.size == min(@finds.count_in(:under(number)), 10)
  claim every finder in result { @second_of(number, finder.name) == some(finder.second) }

  // They're in order, nobody comes twice, and whoever is left out came after them all.
  claim every later, finder in result {
    every other in result[..later] {
      other.name != finder.name and beats(other, finder.second, finder.name)
    }
  }

  claim every name: Text {
    if @second_of(number, name) is some(second) {
      (any finder in result { finder.name == name })
        or every finder in result { beats(finder, second, name) }
    }
  }

  var earliest = List<Finder>()
  for row in @finds.all().under(number) {
    invariant earliest.size == min(@finds.count_in(:under(number)) - _rest.rows_left().size(), 10)
    invariant every key: (Int, Text) {
      if _rest.rows_left().get(key) is some(find) {
        key.0 == number and @finds.row(key) == some(find)
      }
    }

    invariant every finder in earliest {
      @second_of(number, finder.name) == some(finder.second)
        and _rest.rows_left().get((number, finder.name)) is none
    }

    invariant every later, finder in earliest {
      every other in earliest[..later] { beats(other, finder.second, finder.name) }
    }

    invariant every name: Text {
      if @second_of(number, name) is some(second)
          and _rest.rows_left().get((number, name)) is none {
        (any finder in earliest { finder.name == name })
          or (earliest.size == 10 and beats(earliest[9], second, name))
      }
    }

    finder = Finder { second: row.value().at.seconds(), name: row.key().1 }
    place = earliest.partition_point(other => other.is_before(finder))
    if place < max_finders_shown {
      earliest.insert(place, finder)
      earliest.truncate(max_finders_shown)
    }
  }

  earliest
}

// The reply to `finders`, or none if the picture isn't up.
pub fn Finds.finders(self, mosaic: Wall, name: Name, number: Int) -> Text? {
  claim (result is none) == (mosaic.pictures.row(number) is none)

  // The picture's line comes first. Then come its earliest finders, and the rest of its count.
  claim if mosaic.pictures.row(number) is some(picture) {
    finder_lines(@earliest(number), not @hides(name, number, picture)) returns _
      and @entry(mosaic, name, number) is some(first_line)
      and result == some(
        first_line
          + finder_lines(@earliest(number), not @hides(name, number, picture))
          + last_line(@finds.count_in(:under(number)))
      )
  }

  entry = try @entry(mosaic, name, number)
  is_known = @is_known_to(name, number, mosaic.picture(number).design)
  entry + finder_lines(@earliest(number), is_known) + last_line(@finds.count_under(number))
}

fn last_line(count: Int) -> Text {
  claim if count > 10 { result == "And {count - 10} more.\n" }
  claim if 1 <= count <= 10 { result.is_empty() }

  if count == 0 { return "Nobody has found it yet.\n" }
  if count > max_finders_shown { "And {count - max_finders_shown} more.\n" } else { "" }
}

fn finder_lines(shown: [Finder], is_known: Bool) -> Text {
  shown.map(finder => finder.line(is_known)).join("")
}

// A find by the attendant's flame is made at the picture's moment, which is the clock's second
// hand. So the time is as secret as the moment. Even its minute would narrow the moment down.
fn Finder.line(self, is_known: Bool) -> Text {
  if not is_known { return "Found by {@name} at a hidden time.\n" }
  at = Moment.from_seconds(@second)
  "Found by {@name} on {time.date(at)} at {time.time_of_day(at)} UTC.\n"
}

// ## For claims

// The second in which this guest found the picture.
spec fn Finds.second_of(self, number: Int, name: Str) -> Int? {
  (try @finds.row((number, name))).at.micros().floor_div(1_000_000)
}

spec fn beats(finder: Finder, second: Int, name: Str) -> Bool {
  finder.second < second or (finder.second == second and finder.name < name)
}
