// The floor of the hall, and the attendant's circuit around it.
must not panic

import bytes { Bytes }

pub const paces_across = 25
pub const paces_back = 13
pub const circuit_seconds = 60

pub type Across = Int where 0 <= it < paces_across
pub type Back = Int where 0 <= it < paces_back

// A place to stand. It's written as a letter from left to right, and then a row, counted back from
// the mosaic: A1 to Y13.
pub data Spot { across: Across, back: Back }
pub Spot is Bytes

// A moment of the circuit, which is the second hand of the clock.
pub type Second = Int where 0 <= it < circuit_seconds

pub const entrance: Spot = Spot { across: 12, back: 12 }

pub fn letter(across: Across) -> Char { Char(u8(across + 65)) }

pub Spot is Shown {
  fn text(self) -> Text { "{letter(@across)}{@back + 1}" }
}

pub fn parse_spot(word: Str) -> Spot? {
  first = try word.get(0)
  row = try word.bytes[1..].parse_digits(10)
  if not (1 <= row <= paces_back) { return none }
  Spot { across: try Across.of(Int(first.lower_ascii()) - 'a'), back: Int(row) - 1 }
}

pub fn Spot.paces_to(self, other: Spot) -> Int {
  (@across - other.across).abs() + (@back - other.back).abs()
}

pub table Heading | across_step: i8 | back_step: i8 {
  left            | -1              | 0
  right           | 1               | 0
  forward         | 0               | -1
  back            | 0               | 1
}

// Returns none if that would leave the hall.
pub fn Spot.walk(self, heading: Heading, paces: u8) -> Spot? {
  Spot {
    across: try Across.of(@across + Int(heading.across_step) * paces),
    back: try Back.of(@back + Int(heading.back_step) * paces),
  }
}

pub fn second_at(now: Moment) -> Second { now.ms().floor_div(1000).floor_mod(circuit_seconds) }

// Where the attendant is: from C2 to W2, W12, C12 and around again.
pub fn attendant(second: Second) -> Spot {
  match second {
    0..=19 => Spot { across: 2 + second, back: 1 }
    20..=29 => Spot { across: 22, back: second - 19 }
    30..=49 => Spot { across: 52 - second, back: 11 }
    else => Spot { across: 2, back: 61 - second }
  }
}

// The circuit is endless: each second is one pace from the next, and that includes the last.
claim every second: Second {
  attendant(second).paces_to(attendant((second + 1) % circuit_seconds)) == 1
}

expect parse_spot("a1") == Spot { across: 0, back: 0 }

expect parse_spot(each("", "A", "A0", "A14", "Z1", "11", "é1", "A+1", "A99999999999999999999"))
  is none

expect entrance.walk(:back, 1) is none
expect second_at(Moment.from_ms(-1)) == 59

test "a spot reads back as it's written" (spot: Spot) { expect parse_spot("{spot}") == spot }
