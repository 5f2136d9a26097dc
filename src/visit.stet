// One player's time in the hall, and what each command does.
import server/listener
import server/rules
import server/saved_state
import ./complaints { Complaint }
import ./crowd { Figure, Presence }
import ./drawing
import ./floor_plan
import ./guests { Name }
import ./hall { Second, Spot }
import ./hunt
import ./looking { Candle, Glance, Onlooker }
import ./protocol { Command }
import ./remove_command
import ./state { State, database }
import ./studio { Quota, Sketch }
import ./ticker { Ticker }
import ./wall { Remover }

const find_not_saved =
  "You've seen a picture, but your find may not have been saved. Look again later.\n"

pub type Visit {
  name: Name,
  quota: Quota,
  keeper: Name?,
  presence: Presence,
  spot: Spot = hall.entrance,
  candle: Candle = :carried,
  sketch: Sketch? = none,
  quarry: Int? = none,  // The number of the picture that's being hunted.
}

pub fn Visit.new(name: Name, quota: Quota, keeper: Name?) -> Visit {
  presence = crowd.arrive(Figure { name, spot: hall.entrance, flame: hall.entrance })
  Visit { name, quota, keeper, presence }
}

// Returns the reply.
pub fn Visit.run(edit self, edit connection: listener.Connection, command: Command) -> Text {
  // Asking for the finders saves nothing, and leaves the visitor and their hunt as they were.
  claim if command is :finders(_) {
    identical(self, old self) and saved_state.Database.change never called
  }

  match command {
    :help => protocol.help
    :quit => "Good night, {@name}.\n"
    :map => floor_plan.draw(@spot, @presence.others(), hall.second_at(Clock.now()))
    :look => @look()
    :go(spot) => @move(spot, @candle)
    :walk(heading, paces) => {
      spot = @spot.walk(heading, paces) else fail Complaint { text: "The hall isn't that big." }
      @move(spot, @candle)
    }
    :carry => @move(@spot, :carried)
    :drop => @move(@spot, :standing(@spot))
    :snuff => @move(@spot, :out)
    :watch => @watch(edit connection)
    :wait(second) => @wait(edit connection, second)
    :list(first) => {
      saved = database.state()
      saved.finds.list(saved.wall, @name, first)
    }
    :finders(number) => {
      saved = database.state()
      saved.finds.finders(saved.wall, @name, number)
        else fail Complaint { text: complaints.no_such_picture }
    }
    :hunt(number) => @hunt(number)
    :draw(title) => @draw(edit connection, title)
    :preview(placement) => studio.preview(database.state().wall, @current_sketch(), placement)
    :hang(placement) => {
      reply = studio.hang(@name, @current_sketch(), placement, @quota)
      @sketch = none
      reply
    }
    :ask_to_remove(number) => {
      saved = database.state()
      remove_command.ask(saved.wall, saved.finds, number, @remover())
    }
    :remove(number) => @remove(number)
  }
}

// A bad drawing is still read to its end, so that its rows aren't taken for commands.
fn Visit.draw(edit self, edit connection: listener.Connection, title: Str) -> Text {
  @sketch = none  // Or a pasted `hang` would hang the last drawing in place of a bad one.
  connection.send(
    "Type up to {drawing.max_height} rows of up to {drawing.max_width} # and . and then: end\n"
  )

  var rows = List<Text>()
  loop {
    connection.mark_idle()
    row = connection.read_line(protocol.max_line_size).utf8_lossy()
    if row.trim().equals_no_case_ascii("end") { break }
    if rows.size <= drawing.max_height { rows.push(row) }  // One too many is enough to refuse it.
  }

  @sketch = studio.sketch(protocol.parse_title(title), rows)
  "Now choose a spot and a moment, as in: preview {@spot} 15\n"
}

fn Visit.current_sketch(self) -> Sketch {
  @sketch else fail Complaint { text: "You have no drawing. Type: draw TITLE" }
}

fn Visit.remover(self) -> Remover { Remover { name: @name, keeper: @keeper } }

fn Visit.remove(edit self, number: Int) -> Text {
  removal = remove_command.take_down(number, @remover())
  (reply, design) = (remove_command.report(number, removal), removal.design)
  if design.artist != @name or @sketch is not none { return reply }

  @sketch = Sketch { title: design.title, drawing: design.frame.drawing }
  "{reply}Its drawing is in your hand.\n"
}

fn Visit.move(edit self, spot: Spot, candle: Candle) -> Text {
  @spot = spot
  @candle = candle
  @presence.show(Figure { name: @name, spot, flame: candle.flame(spot) })
  @look()
}

fn Visit.hunt(edit self, number: Int?) -> Text {
  if number is some(wanted) and not database.state().wall.pictures.has(wanted) {
    fail Complaint { text: complaints.no_such_picture }
  }

  @quarry = number
  @look()
}

// Shows the wall whenever it changes, and stops at a find so that the picture stays on the screen.
fn Visit.watch(edit self, edit connection: listener.Connection) -> Text {
  var clock = Ticker(), last_shown = ""
  for _ in 0..hall.circuit_seconds {
    seen = @glance(clock.second)
    if not seen.found.is_empty() { return seen.text() }
    if seen.wall != last_shown or seen.is_quarry_down {
      connection.send("{seen.text()}Watching. Press Enter to stop.\n")
    }

    last_shown = seen.wall
    if not clock.tick(edit connection) { return "" }
  }

  // The picture may have come down, or been found on another connection, since the last look.
  saved = database.state()
  looking.full_circle(saved.wall, saved.finds, @onlooker())
}

fn Visit.wait(edit self, edit connection: listener.Connection, second: Second) -> Text {
  var clock = Ticker()
  connection.send("It's moment {clock.second}. Waiting for {second}. Press Enter to stop.\n")
  while clock.second != second {
    if not clock.tick(edit connection) { return "" }
  }

  @glance(second).text()
}

pub fn Visit.look(edit self) -> Text { @glance(hall.second_at(Clock.now())).text() }

// Looks at the wall, and saves any finds.
fn Visit.glance(edit self, second: Second) -> Glance {
  taken_down = database.state().wall.taken_down
  var seen = @peer(second)
  if not seen.found.is_empty() {
    is_saved = @save_finds(seen.found)

    // Nothing is said of a picture that has come down during that wait, so look again if one has.
    saved = database.state()
    if saved.wall.taken_down != taken_down {
      found = seen.found.filter(number => saved.wall.pictures.has(number))
      seen = Glance { ..@peer(second), found }
    }

    seen.notes.add(if is_saved { @announce(saved, seen.found) } else { find_not_saved })
  }

  if seen.is_quarry_down { @quarry = none }
  seen
}

fn Visit.onlooker(self) -> Onlooker {
  Onlooker { name: @name, spot: @spot, candle: @candle, quarry: @quarry }
}

fn Visit.peer(self, second: Second) -> Glance {
  other_flames = crowd.flames_near(@presence.others(), @spot)
  saved = database.state()
  looking.glance(saved.wall, saved.finds, @onlooker(), other_flames, second)
}

// Returns false if they may not have been saved.
fn Visit.save_finds(self, numbers: [Int]) -> Bool {
  database.change(rules.no_caller(), (state, tx) => {
    for number in numbers {
      if state.wall.pictures.has(number) { state.finds.record(number, @name, tx.now) }
    }
  }) catch e {
    Log.line("can't save a find: {e}")
    return false
  }

  true
}

// A find is only announced, and only ends a hunt, once it's saved.
fn Visit.announce(edit self, saved: State, numbers: [Int]) -> Text {
  var news = ""
  for number in numbers.filter(each => saved.finds.has(each, @name)) {
    news.add("You found {hunt.caption(number, saved.wall.picture(number).design, true)}!\n")
    if @quarry == some(number) { @quarry = none }
  }

  news
}
