// One player's time in the hall, and what each command does.
import ./floor_plan
import ./guests { Name }
import ./hall { Second, Spot }
import ./protocol { Command, Complaint }

pub type Visit { name: Name, spot: Spot = hall.entrance }

pub fn Visit.new(name: Name) -> Visit { Visit { name } }

// Returns the reply.
pub fn Visit.run(edit self, command: Command, second: Second) -> Text {
  match command {
    :help => protocol.help
    :quit => "Good night, {@name}.\n"
    :map => floor_plan.draw(@spot, second)
    :go(spot) => @go(spot)
    :walk(heading, paces) => {
      @go(@spot.walk(heading, paces) else fail Complaint { text: "The hall isn't that big." })
    }
  }
}

fn Visit.go(edit self, spot: Spot) -> Text {
  @spot = spot
  "You are at {spot}.\n"
}
