// One player's time in the hall, and what each command does.
import ./floor_plan
import ./guests { Name }
import ./hall { Spot }
import ./protocol { Command, Complaint }
import ./state { database }
import ./view { Flame, View }

type Candle = carried | standing(Spot) | out

pub type Visit { name: Name, spot: Spot = hall.entrance, candle: Candle = :carried }

pub fn Visit.new(name: Name) -> Visit { Visit { name } }

// Returns the reply.
pub fn Visit.run(edit self, command: Command) -> Text {
  match command {
    :help => protocol.help
    :quit => "Good night, {@name}.\n"
    :map => floor_plan.draw(@spot, hall.second_at(Clock.now()))
    :look => @look()
    :go(spot) => @move(spot, @candle)
    :walk(heading, paces) => {
      spot = @spot.walk(heading, paces) else fail Complaint { text: "The hall isn't that big." }
      @move(spot, @candle)
    }
    :carry => @move(@spot, :carried)
    :drop => @move(@spot, :standing(@spot))
    :snuff => @move(@spot, :out)
  }
}

fn Visit.move(edit self, spot: Spot, candle: Candle) -> Text {
  @spot = spot
  @candle = candle
  @look()
}

fn Visit.flame(self) -> Spot? {
  match @candle {
    :carried => @spot
    :standing(spot) => spot
    :out => none
  }
}

pub fn Visit.look(self) -> Text {
  second = hall.second_at(Clock.now())
  var flames: List<Flame> = [Flame { bearer: :attendant, spot: hall.attendant(second) }]
  if @flame() is some(spot) { flames.push(Flame { bearer: :you, spot }) }

  candle = match @candle {
    :carried => "in hand"
    :standing(spot) => "at {spot}"
    :out => "out"
  }

  View(database.state().wall, @spot, flames).draw()
    + "Moment {second}. You are at {@spot}, your candle is {candle}, "
    + "the attendant is at {hall.attendant(second)}.\n"
}
