// Draws the hall from above.
import ./crowd { Figure }
import ./hall { Second, Spot }

const max_names_shown = 10

pub fn draw(you: Spot, others: [Figure], second: Second) -> Text {
  circuit = List.filled_by(hall.circuit_seconds, at => hall.attendant(at))
  var plan = "           ========== the mosaic ===========\n  "
  for across in 0..hall.paces_across { plan.add(" {hall.letter(across)}") }

  for back in 0..hall.paces_back {
    plan.add("\n{"{back + 1}".pad_start(2)}")
    for across in 0..hall.paces_across {
      spot = Spot { across, back }
      plan.add(
        if spot == you {
          " @"
        } else if spot == hall.attendant(second) {
          " #"
        } else if others.any(other => other.spot == spot) {
          " o"
        } else if circuit.has(spot) {
          " -"
        } else {
          " ."
        }
      )
    }
  }

  plan.add("\n@ is you, at {you}. # is the attendant, at moment {second}.\n")
  plan.add("The attendant passes C2 at moment 0, W2 at 20, W12 at 30 and C12 at 50.\n")
  if not others.is_empty() {
    nearest = others.sorted_by(other => other.spot.paces_to(you))
    names = nearest.first_items(max_names_shown).map(other => "{other.name} at {other.spot}")
    plan.add("o is another visitor. Of {others.size}, the nearest: {names.join(", ")}.\n")
  }

  plan
}

expect [0, 20, 30, 50].map(second => "{hall.attendant(second)}") == ["C2", "W2", "W12", "C12"]

test "the map marks every visitor, and names the nearest ten" {
  others = List.filled_by(11, index => {
    Figure { name: "ann", spot: Spot { across: 11 - index, back: 0 }, flame: none }
  })

  plan = draw(Spot { across: 0, back: 0 }, others, 0)
  expect plan.contains("\n 1 @ o o o o o o o o o o o . ") and plan.contains("\n 2 . . # - ")
  expect plan.contains("Of 11, the nearest: ann at B1, ann at C1,") and plan.ends_with("at K1.\n")
}
