// What a player can type.
import ./hall { Heading, Spot }

pub type Command = help | quit | map | look | walk(Heading, u8) | go(Spot) | carry | drop | snuff

// Why a line wasn't carried out, in words for the player.
pub data Complaint { text: Text }

pub const help = """
  look (or just Enter)                 see the wall: # by the attendant's flame, * by yours
  left, right, forward, back [PACES]   walk (or l, r, f, b)
  go SPOT                              walk to a spot, from A1 to Y13
  drop, snuff, carry                   leave your candle here, put it out, or carry it lit
  map                                  see the floor, and the attendant's circuit
  help, quit

  """

pub fn parse(line: Str) -> Command {
  lowered = line.lower_ascii()
  match lowered.words().list() {
    ["help" | "?"] => :help
    ["quit"] => :quit
    ["map"] => :map
    [] | ["look"] => :look
    ["carry"] => :carry
    ["drop"] => :drop
    ["snuff"] => :snuff
    ["go", spot] => :go(parse_spot(spot))
    [word] if parse_heading(word) is some(heading) => :walk(heading, 1)
    [word, paces] if parse_heading(word) is some(heading) => {
      :walk(heading, u8(parse_number(paces, "A number of paces", 1, hall.paces_across - 1)))
    }
    else => fail Complaint { text: "I don't follow. Type help." }
  }
}

fn parse_heading(word: Str) -> Heading? {
  Heading.all.first_where(heading => word == heading.name or word == heading.name[..1])
}

fn parse_spot(word: Str) -> Spot {
  hall.parse_spot(word) else fail Complaint { text: "A spot is from A1 to Y13. Type map." }
}

fn parse_number(word: Str, what: Str, low: Int, high: Int) -> Int {
  claim if succeeds { low <= result <= high }

  if word.to_int() is some(number) and low <= number <= high { return number }
  fail Complaint { text: "{what} is from {low} to {high}." }
}

expect parse(" LEFT ") == :walk(:left, 1)
expect parse("f 3") == :walk(:forward, 3)
expect parse("go y13") == :go(Spot { across: 24, back: 12 })
expect parse(each("f 0", "f 25", "f x", "go", "go z1", "map 1", "dance")) fails Complaint { .. }

test "no line makes the parser panic" (line: Text) {
  _ = parse(line) catch _ { :help }
}
