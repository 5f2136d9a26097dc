// One player's time in the hall, and what each command does.
import server/listener
import server/rules
import server/saved_state
import ./complaints { Complaint }
import ./crowd { Figure, Presence }
import ./drawing
import ./floor_plan
import ./guests { Name }
import ./hall { Second, Spot }
import ./hunt
import ./looking { Candle, Description, Onlooker }
import ./protocol { Command }
import ./remove_command
import ./state { database }
import ./studio { Quota, Sketch }
import ./ticker { Ticker }
import ./wall { Remover, Wall }

const find_not_saved =
  "You've seen a picture, but your find may not have been saved. Look again later.\n"

pub type Visit {
  name: Name,
  quota: Quota,
  keeper: Name?,
  presence: Presence,
  spot: Spot = hall.entrance,
  candle: Candle = :carried,
  sketch: Sketch? = none,
  quarry: Int? = none,  // The number of the picture that's being hunted.
}

pub fn Visit.new(name: Name, quota: Quota, keeper: Name?) -> Visit {
  presence = crowd.arrive(Figure { name, spot: hall.entrance, flame: hall.entrance })
  Visit { name, quota, keeper, presence }
}

// Returns the reply.
pub fn Visit.run(edit self, edit connection: listener.Connection, command: Command) -> Text {
  // Asking for the finders saves nothing, and leaves the visitor and their hunt as they were.
  claim if command is :finders(_) {
    identical(self, old self) and saved_state.Database.change never called
  }

  match command {
    :help => protocol.help
    :quit => "Good night, {@name}.\n"
    :map => floor_plan.draw(@spot, @presence.others(), hall.second_at(Clock.now()))
    :look => @look_now_and_save()
    :go(spot) => @move(spot, @candle)
    :walk(heading, paces) => {
      spot = @spot.walk(heading, paces) else fail Complaint { text: "The hall isn't that big." }
      @move(spot, @candle)
    }
    :carry => @move(@spot, :carried)
    :drop => @move(@spot, :standing(@spot))
    :snuff => @move(@spot, :out)
    :watch => @watch(edit connection)
    :wait(second) => @wait(edit connection, second)
    :list(first) => {
      saved = database.state()
      saved.finds.list(saved.wall, @name, first)
    }
    :finders(number) => {
      saved = database.state()
      saved.finds.finders(saved.wall, @name, number)
        else fail Complaint { text: complaints.no_such_picture }
    }
    :hunt(number) => @hunt(number)
    :draw(title) => @draw(edit connection, title)
    :preview(placement) => studio.preview(database.state().wall, @current_sketch(), placement)
    :hang(placement) => {
      reply = studio.hang(@name, @current_sketch(), placement, @quota)
      @sketch = none
      reply
    }
    :ask_to_remove(number) => {
      saved = database.state()
      remove_command.ask(saved.wall, saved.finds, number, @remover())
    }
    :remove(number) => @remove(number)
  }
}

// A bad drawing is still read to its end, so that its rows aren't taken for commands.
fn Visit.draw(edit self, edit connection: listener.Connection, title: Str) -> Text {
  @sketch = none  // Or a pasted `hang` would hang the last drawing in place of a bad one.
  connection.send(
    "Type up to {drawing.max_height} rows of up to {drawing.max_width} # and . and then: end\n"
  )

  var rows = List<Text>()
  loop {
    connection.mark_idle()
    row = connection.read_line(protocol.max_line_size).utf8_lossy()
    if row.trim().equals_no_case_ascii("end") { break }
    if rows.size <= drawing.max_height { rows.push(row) }  // One too many is enough to refuse it.
  }

  @sketch = studio.sketch(protocol.parse_title(title), rows)
  "Now choose a spot and a moment, as in: preview {@spot} 15\n"
}

fn Visit.current_sketch(self) -> Sketch {
  @sketch else fail Complaint { text: "You have no drawing. Type: draw TITLE" }
}

fn Visit.remover(self) -> Remover { Remover { name: @name, keeper: @keeper } }

fn Visit.remove(edit self, number: Int) -> Text {
  removal = remove_command.take_down(number, @remover())
  (reply, design) = (remove_command.report(number, removal), removal.design)
  if design.artist != @name or @sketch is not none { return reply }

  @sketch = Sketch { title: design.title, drawing: design.frame.drawing }
  "{reply}Its drawing is in your hand.\n"
}

fn Visit.move(edit self, spot: Spot, candle: Candle) -> Text {
  @spot = spot
  @candle = candle
  @presence.show(Figure { name: @name, spot, flame: candle.flame(spot) })
  @look_now_and_save()
}

fn Visit.hunt(edit self, number: Int?) -> Text {
  if number is some(wanted) and not database.state().wall.pictures.has(wanted) {
    fail Complaint { text: complaints.no_such_picture }
  }

  @quarry = number
  @look_now_and_save()
}

// Shows the wall whenever it changes, and stops at a find so that the picture stays on the screen.
fn Visit.watch(edit self, edit connection: listener.Connection) -> Text {
  var clock = Ticker(), last_shown = ""
  for _ in 0..hall.circuit_seconds {
    look = @look_and_save(clock.second)
    if look.has_find { return look.text() }
    if look.seen.wall != last_shown or look.seen.is_quarry_down {
      connection.send("{look.text()}Watching. Press Enter to stop.\n")
    }

    last_shown = look.seen.wall
    if not clock.tick(edit connection) { return "" }
  }

  // The picture may have come down, or been found on another connection, since the last look.
  saved = database.state()
  looking.full_circle(saved.wall, saved.finds, @onlooker())
}

fn Visit.wait(edit self, edit connection: listener.Connection, second: Second) -> Text {
  var clock = Ticker()
  connection.send("It's moment {clock.second}. Waiting for {second}. Press Enter to stop.\n")
  while clock.second != second {
    if not clock.tick(edit connection) { return "" }
  }

  @look_and_save(second).text()
}

// ## Looking
//
// Any look may find a picture, and a find is saved before it's announced. So commands look by
// `look_and_save`, and `describe` is the step of it that changes nothing.

// What a look came to, once the server has tried to save its finds.
data Look {
  seen: Description,
  has_find: Bool = false,  // Whether it found a picture that's still up, even if the save failed.
  announced: List<Int> = [],  // The finds that are surely saved.
  news: Text = "",  // Announces those, or says that the save may have failed.
}

fn Look.text(self) -> Text { @seen.wall + @seen.notes + @news }

pub fn Visit.look_now_and_save(edit self) -> Text {
  @look_and_save(hall.second_at(Clock.now())).text()
}

fn Visit.look_and_save(edit self, second: Second) -> Look {
  seen = @describe(second)
  look = if seen.found.is_empty() { Look { seen } } else { @save_and_announce(seen, second) }

  // A hunt is over once the hunter is told that its picture is down, or that they've found it.
  is_quarry_found = @quarry is some(number) and look.announced.has(number)
  if look.seen.is_quarry_down or is_quarry_found { @quarry = none }
  look
}

fn Visit.describe(self, second: Second) -> Description {
  other_flames = crowd.flames_near(@presence.others(), @spot)
  saved = database.state()
  looking.describe(saved.wall, saved.finds, @onlooker(), other_flames, second)
}

fn Visit.onlooker(self) -> Onlooker {
  Onlooker { name: @name, spot: @spot, candle: @candle, quarry: @quarry }
}

// Pictures may come down while this waits for the disk, and it then mustn't show or name them.
fn Visit.save_and_announce(self, take seen: Description, second: Second) -> Look {
  taken_down_before = database.state().wall.taken_down
  is_saved = @save_finds(seen.found)
  saved = database.state()
  is_stale = saved.wall.taken_down != taken_down_before

  has_find = seen.found.any(number => saved.wall.pictures.has(number))
  announced = seen.found.filter(number => is_saved and saved.finds.has(number, @name))
  Look {
    seen: if is_stale { @describe(second) } else { seen },
    has_find,
    news: if is_saved { announcement(saved.wall, announced) } else { find_not_saved },
    announced,
  }
}

// Returns false if they may not have been saved.
fn Visit.save_finds(self, numbers: [Int]) -> Bool {
  database.change(rules.no_caller(), (state, tx) => {
    for number in numbers {
      if state.wall.pictures.has(number) { state.finds.record(number, @name, tx.now) }
    }
  }) catch e {
    Log.line("can't save a find: {e}")
    return false
  }

  true
}

fn announcement(mosaic: Wall, numbers: [Int]) -> Text {
  var news = ""
  for number in numbers {
    news.add("You found {hunt.caption(number, mosaic.picture(number).design, true)}!\n")
  }

  news
}
