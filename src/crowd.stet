// Who is in the hall just now, and where their candles burn. None of it is saved.
import shared_state { SharedState, Table, Visitor }
import ./guests { Name }
import ./hall { Spot }

// More would drown the wall in glints.
const max_other_flames = 3

pub data Figure { name: Name, spot: Spot, flame: Spot? }

// A name may be in the hall twice, as when a dead connection lingers, so figures are numbered.
pub type Crowd { figures: Table<Int, Figure> = Table(), arrivals: Int = 0 }
pub shared port Hall = SharedState<Crowd>

fn Crowd.visit_tables(edit self, edit visitor: Visitor) { @figures.visit(edit visitor) }

pub fn new() -> SharedState<Crowd> { shared_state.new(Crowd {}, Crowd.visit_tables) }

// However a connection ends, dropping this takes its figure out of the hall.
pub unique type Presence { number: Int } cleanup leave(number)

fn leave(number: Int) {
  shared_state.change(Hall, (crowd, _) => crowd.figures.remove(number))
}

pub fn arrive(figure: Figure) -> Presence {
  number = shared_state.change(Hall, (crowd, _) => {
    crowd.arrivals += 1
    crowd.figures.put(crowd.arrivals, figure)
    crowd.arrivals
  })

  Presence { number }
}

pub fn Presence.show(self, figure: Figure) {
  shared_state.change(Hall, (crowd, _) => crowd.figures.put(@number, figure))
}

pub fn Presence.others(self) -> List<Figure> {
  shared_state.read(Hall, crowd => {
    crowd.figures.keys()
      .filter(number => number != @number)
      .map(number => copy crowd.figures.at(number))
  })
}

// The nearest spots where someone's candle burns.
pub fn flames_near(figures: [Figure], eye: Spot) -> List<Spot> {
  var spots = figures.filter_map(figure => figure.flame)
  spots.sort_by(spot => (spot.paces_to(eye), spot.across, spot.back))
  spots.dedup()
  spots.truncate(max_other_flames)
  spots
}

test "only the three nearest spots with a flame count" {
  at = List.filled_by(6, across => Spot { across, back: 0 })
  flames: List<Spot?> = [at[5], at[1], none, at[3], at[1], at[4]]
  figures = flames.map(flame => Figure { name: "ann", spot: at[0], flame })
  expect flames_near(figures, at[0]) == [at[1], at[3], at[4]]
}
