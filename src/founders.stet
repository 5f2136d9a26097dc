// The pictures that a new wall begins with, so that its first visitor has something to hunt.
import ./drawing
import ./guests { Name }
import ./hall { Second }
import ./wall { Design, Title, Vantage }

pub const artist: Name = "the-founder"

fn design(title: Title, spot: Str, second: Second, left: Int, top: Int, rows: Str) -> Design {
  parsed = drawing.parse(rows.lines().map(row => "{row}")) catch flaw { panic("{title}: {flaw}") }
  Design {
    title,
    artist,
    vantage: Vantage { spot: hall.parse_spot(spot) else panic("{title}: no such spot"), second },
    frame: parsed.framed_at(left, top) else panic("{title} sticks out"),
  }
}

// The first one shows from the entrance, by a visitor's own candle.
pub fn designs() -> List<Design> {
  [
    design("A candle", "M13", 40, 29, 3, candle),
    design("The moon", "F6", 53, 8, 2, moon),
    design("A fish", "S8", 14, 42, 8, fish),
    design("The cellar key", "J3", 26, 22, 10, key),
    design("An owl", "V11", 4, 36, 1, owl),
    design("A ship", "C9", 35, 16, 4, ship),
  ]
}

const candle = """
  ......#......
  .....###.....
  ....##.##....
  .....###.....
  ......#......
  ....#####....
  ....#####....
  ....#####....
  ....#####....
  #...#####...#
  .###########.
  """

const moon = """
  ....#####.......
  ..####.......#..
  .####.......###.
  .####........#..
  .####...........
  ..#####....##...
  ....########....
  """

const fish = """
  ........####..........
  ....###########.....##
  ..###.###########..###
  #####################.
  ..###############..###
  ....###########.....##
  .........###..........
  """

const key = """
  ..#####.................
  ###...###...............
  ##.....#################
  ###...###.......##..##.#
  ..#####.........##..##..
  """

const owl = """
  ##...........##
  .#############.
  ##...#####...##
  ##.#.#####.#.##
  ##...##.##...##
  .#############.
  .###.#.#.#.###.
  ..###########..
  ....##...##....
  """

const ship = """
  ..........#...........
  ........#.###.........
  ......###.#####.......
  ....#####.#######.....
  ..#######.#########...
  ..........#...........
  ######################
  ..##################..
  ....##############....
  """
