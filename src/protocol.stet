// What a player can type.
import ./complaints { Complaint }
import ./hall { Heading, Second, Spot }
import ./optics
import ./wall { Title, Vantage }

pub const max_line_size = 256

pub type Command =
  | help
  | quit
  | map
  | look
  | walk(Heading, u8)
  | go(Spot)
  | carry
  | drop
  | snuff
  | watch
  | wait(Second)
  | list(first: Int)
  | finders(number: Int)
  | hunt(number: Int?)
  | draw(Text)
  | preview(Placement)
  | hang(Placement)
  | ask_to_remove(number: Int)
  | remove(number: Int)

// `corner` is the drawing's left and top, from 0. Without one, the server chooses.
pub data Placement { vantage: Vantage, corner: (Int, Int)? }

pub const help = """
  look (or just Enter)                 see the wall: # by the attendant's flame,
                                       * by yours, and . by other visitors'
  left, right, forward, back [PACES]   walk (or l, r, f, b)
  go SPOT                              walk to a spot, from A1 to Y13
  drop, snuff, carry                   leave your candle here, put it out, or carry it lit
  map                                  see the floor, the circuit and who is here
  watch                                stand and watch for one circuit (Enter stops it)
  wait MOMENT                          look when the circuit reaches a moment, from 0 to 59
  list [FROM]                          see which pictures are hidden here
  finders NUMBER                       see who found that picture first
  hunt [NUMBER]                        feel warmer as you near that picture's spot, or stop
  draw TITLE                           type a drawing in # and . and finish with: end
  preview SPOT MOMENT [COLUMN ROW]     try your drawing, as seen from that spot at that moment
  hang SPOT MOMENT [COLUMN ROW]        set it in the wall
  remove NUMBER [yes]                  take a picture of yours down, once you add yes
  help, quit

  """

pub fn parse(line: Str) -> Command {
  lowered = line.lower_ascii()
  words = lowered.words().list()
  match words {
    ["help" | "?"] => :help
    ["quit"] => :quit
    ["map"] => :map
    [] | ["look"] => :look
    ["carry"] => :carry
    ["drop"] => :drop
    ["snuff"] => :snuff
    ["go", spot] => :go(parse_spot(spot))
    ["watch"] => :watch
    ["wait", second] => :wait(parse_second(second))
    ["list"] => :list(1)
    ["list", first] => :list(parse_picture(first))
    ["finders", number] => :finders(parse_picture(number))
    ["hunt"] => :hunt(none)
    ["hunt", number] => :hunt(parse_picture(number))
    ["draw", ..] => :draw(line.trim()["draw".size..].trim())
    ["preview", ..] => :preview(parse_placement(words[1..]))
    ["hang", ..] => :hang(parse_placement(words[1..]))
    ["remove", number] => :ask_to_remove(parse_picture(number))
    ["remove", number, "yes"] => :remove(parse_picture(number))
    [word] if parse_heading(word) is some(heading) => :walk(heading, 1)
    [word, paces] if parse_heading(word) is some(heading) => {
      :walk(heading, u8(parse_number(paces, "A number of paces", 1, hall.paces_across - 1)))
    }
    else => fail Complaint { text: "I don't follow. Type help." }
  }
}

pub fn parse_title(text: Str) -> Title {
  Title.of(text) else fail Complaint { text: "A title is 1 to 40 plain ASCII characters." }
}

fn parse_placement(words: [Str]) -> Placement {
  corner: (Int, Int)? = match words {
    [_, _] => none
    [_, _, column, row] => (
      parse_number(column, "A column", 1, optics.columns) - 1,
      parse_number(row, "A row", 1, optics.rows) - 1,
    )
    else => fail Complaint { text: "Give a spot and a moment, such as M7 15." }
  }

  Placement {
    vantage: Vantage { spot: parse_spot(words[0]), second: parse_second(words[1]) },
    corner,
  }
}

fn parse_picture(word: Str) -> Int {
  if word.to_int() is some(number) and number >= 1 { return number }
  fail Complaint { text: "A picture's number is 1 or more." }
}

fn parse_second(word: Str) -> Second { parse_number(word, "A moment", 0, hall.circuit_seconds - 1) }

fn parse_heading(word: Str) -> Heading? {
  Heading.all.first_where(heading => word == heading.name or word == heading.name[..1])
}

fn parse_spot(word: Str) -> Spot {
  hall.parse_spot(word) else fail Complaint { text: "A spot is from A1 to Y13. Type map." }
}

fn parse_number(word: Str, what: Str, low: Int, high: Int) -> Int {
  claim if succeeds { low <= result <= high }

  if word.to_int() is some(number) and low <= number <= high { return number }
  fail Complaint { text: "{what} is from {low} to {high}." }
}

expect parse(" LEFT ") == :walk(:left, 1)
expect parse("f 3") == :walk(:forward, 3)
expect parse("go y13") == :go(Spot { across: 24, back: 12 })
expect parse(each("f 0", "f 25", "f x", "go", "go z1", "map 1", "dance")) fails Complaint { .. }
expect parse(" Draw  A Cat ") == :draw("A Cat")
expect parse("hang a1 59 72 18") is :hang(Placement { corner: some((71, 17)), .. })

expect parse(
  each("hang", "hang a1 60", "hang a1 0 1", "hang a1 0 0 1", "preview a1 0 1 19")
) fails Complaint { .. }

expect parse("remove 1001") == :ask_to_remove(1_001) and parse("REMOVE 7 Yes") == :remove(7)
expect parse(each("remove", "remove 7 no", "remove 7 y", "remove 7 yes no")) fails Complaint { .. }
expect parse("list 1001") == :list(1_001) and parse("hunt 1001") == :hunt(1_001)

expect parse(
  "{each("list", "finders", "hunt", "remove")} {each("0", "-1", "x", "1.5", "9223372036854775808")}"
) fails Complaint { text: "A picture's number is 1 or more." }

expect parse_title(each("", "\u{1b}[2J", "x".repeat(41))) fails Complaint { .. }

test "no line makes the parser panic" (line: Text) {
  _ = parse(line) catch _ { :help }
}
