// mosaic --listen HOST:PORT [--data DIR] [--pictures-per-day N] [--keeper NAME]
//
// Mosaic by Candlelight: a wall of tilted gold tiles, for a line-by-line client such as netcat.
import cli
import net
import system
import tasks
import server/listener
import server/rules
import server/saved_state
import ./crowd
import ./guests { Name }
import ./secrecy
import ./state { database }
import ./talk

type PictureCount = Int where 1 <= it <= 1_000_000

data Options is cli.Cli {
  listen: net.Address,                  // where players connect
  data: cli.File?,                      // the folder that holds the wall (data by default)
  pictures_per_day: PictureCount = 50,  // how many pictures one address may hang
  keeper: Text?,                        // the guest who may take down any picture
}

// Anyone could take a name that isn't signed, so the server won't start with one.
fn find_keeper(typed: Str) -> Name {
  if Name.of(typed.lower_ascii()) is some(name) and database.state().guest_book.has(name) {
    return name
  }

  Log.line("The keeper has to sign the guest book first.")
  tasks.quit(1)
}

fn serve(options: Options, keeper: Name?) {
  address = options.listen
  has_listened = listener.serve(
    address.host,
    address.port,
    talk.options,
    port => Console.line("listening on {address.line_with_port(port)}"),
    connection => talk.handle_connection(edit connection, options.pictures_per_day, keeper),
    talk.send_goodbye,
  )
  if not has_listened { tasks.quit(1) }
}

fn main() {
  system.private_file_modes()  // The saved wall gives away every hiding place.
  options = cli.read<Options>("mosaic")
  data: Path = options.data?.path() else "data"
  with saved_state.Store = database.open_in(data), crowd.Hall = crowd.new() {
    if database.state().wall.last_number() == 0 {
      key = guests.new_key()  // Nobody is told it, so nobody can sign as the founder.
      database.change(rules.no_caller(), (state, _) => state.found_hall(key))
    }

    keeper = options.keeper.map(typed => find_keeper(typed))
    database.upkeep().run(() => serve(options, keeper))
  }
}
