// The command line, and what it asks for. The comments on Options and its parts are the help.
import cli
import ./digits { Count, Walk }
import ./pace { Pace }
import ./place

// Hike across the hexadecimal digits of pi. With no command, it starts the game.
// A PLACE is a pace, such as 1,000,000, 2.5m, 2^20 or 10!
// The game keeps your hike in pi-hike/hike, under XDG_STATE_HOME if that's an
// absolute path, or else under ~/.local/state.
// With --hike, look and digits use that hike's ground and add to it, and a PLACE
// such as +500 counts from its pace. Without it or --known, they touch no file.
// With --known, look and digits show only the ground that the game's hike, or the
// --hike file, already has, even while it's in use. They survey and save nothing.
// Then digits prints ? for a pace in fog, and exits with 4 if there was one.
pub data Options {
  hike: cli.File?,  // keep the hike in this file, which journal and --known only read
  command: Command?,
}

pub type Command =
  | look(place: Text, LookOptions)      // draw the mountains around a place
  | digits(place: Text, DigitsOptions)  // print the heights from a place onward
  | journal                             // print the saved pace, and the sights found so far

pub data LookOptions {
  known: Bool,  // draw only the ground that the hike has, and fog elsewhere
}

pub data DigitsOptions {
  count: Count = 32,  // how many heights to print
  known: Bool,        // print only the heights that the hike has, and ? for fog
}

pub Options is cli.Cli { hike as "--hike FILE", command as "COMMAND" }
pub LookOptions is cli.Cli
pub DigitsOptions is cli.Cli { count as "-n --count" }

// What a command line asks for, by what that does with the hike.
pub type Task = play | read(Reading) | survey(Query)

// These neither survey nor hold the hike's file.
pub type Reading = journal | peek(Query)

pub type Query = look(place: Text) | digits(place: Text, count: Count)

pub fn Options.task(self) -> Task {
  match @command {
    none => :play
    some(:journal) => :read(:journal)
    some(:look(place, flags)) => task_for(:look(place), flags.known)
    some(:digits(place, flags)) => task_for(:digits(place, flags.count), flags.known)
  }
}

fn task_for(take query: Query, is_peek: Bool) -> Task {
  if is_peek { :read(:peek(query)) } else { :survey(query) }
}

// A query that can no longer be refused.
pub type Target = postcard(center: Pace) | walk(Walk)

// A place with a sign counts from `here`.
pub fn Query.resolve(self, here: Pace) -> Target {
  claim before place.read(typed, from) { typed == @place() and from == here }

  match self {
    :look(center) => :postcard(place.read(center, here))
    :digits(start, count) => :walk(Walk(place.read(start, here), count))
  }
}

// What the claims mean

pub spec fn Query.place(self) -> Text {
  match self {
    :look(typed) | :digits(typed, _) => typed
  }
}
