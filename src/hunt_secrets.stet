// The lemmas behind secrecy.stet that need this module's private names.
part of hunt

pub spec fn differ_only_in_secrets(one: Wall, other: Wall, finds: Finds, name: Name) -> Bool {
  one.pictures.size() == other.pictures.size() and every number: Int {
    match (one.pictures.row(number), other.pictures.row(number)) {
      (some(a), some(b)) => {
        a.design.title == b.design.title
          and a.design.artist == b.design.artist
          and a.tiles == b.tiles
          and (finds.hides(name, number, a) or a.design.vantage == b.design.vantage)
      }
      (none, none) => true
      else => false
    }
  }
}

// Which of the six bands a picture's spot is in, for a visitor at `eye`. In band 0 it can be found.
pub spec fn band(mosaic: Wall, number: Int, eye: Spot) -> Int {
  picture = mosaic.pictures.row(number) else return 0
  paces = paces_between(eye, picture.design.vantage.spot)
  Int(paces > 1) + Int(paces > 3) + Int(paces > 6) + Int(paces > 11) + Int(paces > 18)
}

// Whether each picture that's nine tenths lit is within a pace on both walls, or on neither.
pub spec fn are_equally_near(one: Wall, other: Wall, view: View) -> Bool {
  every number: Int {
    if one.pictures.row(number) is some(picture)
        and view.most_lit(picture.tiles) * 10 >= picture.tiles.size * 9 {
      (band(one, number, view.eye) == 0) == (band(other, number, view.eye) == 0)
    }
  }
}

proof fn numbers_agree(one: Wall, other: Wall, finds: Finds, name: Name) {
  require differ_only_in_secrets(one, other, finds, name)
  claim identical(one.numbers(), other.numbers())

  same_members_sorted(one.numbers(), other.numbers(), (a, b) => a < b)
}

pub proof fn lists_agree(one: Wall, other: Wall, finds: Finds, name: Name, first: Int) {
  require differ_only_in_secrets(one, other, finds, name)
  claim if finds.list(one, name, first) returns a and finds.list(other, name, first) returns b {
    a == b
  }

  numbers_agree(one, other, finds, name)
  entries_agree(one, other, finds, name, page(one.numbers(), first))
}

proof fn entries_agree(one: Wall, other: Wall, finds: Finds, name: Name, numbers: [Int]) {
  require differ_only_in_secrets(one, other, finds, name)
  claim if finds.entries(one, name, numbers) returns a
      and finds.entries(other, name, numbers) returns b {
    a == b
  }
}

// Whether a picture has as many finders in both, and the same earliest in the same order.
pub spec fn have_same_finders(one: Finds, other: Finds, number: Int) -> Bool {
  (a, b) = (one.earliest(number), other.earliest(number))
  one.finds.count_in(:under(number)) == other.finds.count_in(:under(number))
    and a.size == b.size
    and every at in 0..a.size { a[at].name == b[at].name }
}

pub proof fn hidden_lines_agree(one: Finds, other: Finds, number: Int) {
  require have_same_finders(one, other, number)
  claim if finder_lines(one.earliest(number), false) returns a
      and finder_lines(other.earliest(number), false) returns b {
    a == b
  }
}

pub proof fn sightings_agree(one: Wall, other: Wall, finds: Finds, name: Name, view: View) {
  require differ_only_in_secrets(one, other, finds, name)
  require are_equally_near(one, other, view)
  claim finds.sightings(one, view, name) == finds.sightings(other, view, name)

  numbers_agree(one, other, finds, name)
  prove every number: Int {
    finds.due_at(number, one, view, name) == finds.due_at(number, other, view, name)
  }
}

pub proof fn glimpses_agree(one: Wall, other: Wall, finds: Finds, name: Name, numbers: [Int]) {
  require differ_only_in_secrets(one, other, finds, name)
  claim if glimpses(one, numbers) returns a and glimpses(other, numbers) returns b { a == b }
}

pub proof fn clues_agree(
  one: Wall,
  other: Wall,
  finds: Finds,
  name: Name,
  number: Int,
  view: View,
) {
  require differ_only_in_secrets(one, other, finds, name)
  require band(one, number, view.eye) == band(other, number, view.eye)
  claim if one.pictures.row(number) is some(a) and other.pictures.row(number) is some(b) {
    clue(a, view) == clue(b, view)
  }
}
