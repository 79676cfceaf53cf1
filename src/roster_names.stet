// Picks lineups and players from the roster by name, and writes a lineup as a list of names.
part of roster

// Without these, a line of CSV is just cells with commas between.
const special = ascii_set("\"\r\n")

pub type BadLineup = not_csv | wrong_size(Int) | unknown(Text) | repeated(Text) | short_roster(Size)

pub BadLineup is Shown {
  fn text(self) -> Text {
    match self {
      :not_csv => "a lineup is one line of names, which are separated and quoted as in CSV"
      :wrong_size(size) => "a lineup needs {lineup_size} players, but this one has {size}"
      :unknown(name) => "\"{name}\" isn't in the roster"
      :repeated(name) => "{name} is in the lineup twice"
      :short_roster(size) => "a lineup needs {lineup_size} players, but the roster has {size}"
    }
  }
}

pub fn Roster.first_nine(self) -> Lineup {
  claim succeeds == (@names.size >= lineup_size)
  claim if succeeds { result.players == [0, 1, 2, 3, 4, 5, 6, 7, 8] }

  if @names.size < lineup_size { fail BadLineup.short_roster(@names.size) }
  Lineup(List.filled_by(lineup_size, id => id)) catch _ { panic("these nine are all different") }
}

// Returns the lineup that a list such as "Ames, Boyd, Cruz" names.
pub fn Roster.lineup(self, list: Str) -> Lineup {
  claim if succeeds {
    every player in result.players { player < @names.size }
  }

  // A list with no quotes gives just the players that it names, in its order.
  claim if succeeds and @players_in_simple(list) is some(players) { result.players == players }

  players = @players_in_simple(list) else @players_in_any(list)
  Lineup(players) catch problem {
    match problem {
      :wrong_size(size) => fail BadLineup.wrong_size(size)
      :repeated(player) => fail BadLineup.repeated(@names[player])
    }
  }
}

// Returns a list that `--lineup` reads as this lineup, with no more quotes than that takes.
pub fn Roster.list_of(self, lineup: Lineup) -> Text {
  var cells = List<Text>()
  for slot, player in lineup.players {
    name = @names[player]
    needs_quotes =
      name.has(',') or name.bytes.find_in(special) is not none or (slot == 0 and is_bad_start(name))
    cells.push(if needs_quotes { "\"{name.replace("\"", "\"\"")}\"" } else { name })
  }

  cells.join(",")
}

// At the start of a list, the CSV reader drops a byte-order mark, and the command line's reader
// takes a dash for an option unless a number or a space follows.
fn is_bad_start(name: Str) -> Bool {
  match name.bytes {
    ['-', '0'..='9' | ' ', ..] | ['-', '.', '0'..='9', ..] => false
    ['-', ..] => true
    else => name.starts_with("\u{feff}")
  }
}

// Returns the player who has this name. It may be quoted as in a lineup, but needn't be.
pub fn Roster.player(self, name: Str) -> PlayerId {
  if (@players_in_any(name) catch _ { [] }) is [player] { return player }
  @find(name) else fail BadLineup.unknown(unicode.trim(name))
}

fn Roster.players_in_any(self, list: Str) -> List<PlayerId> {
  rows = csv.rows(list, ',') catch _ { fail BadLineup.not_csv }
  [names] = rows else fail BadLineup.not_csv
  names.map(name => @find(name) else fail BadLineup.unknown(unicode.trim(name)))
}

// Returns none unless the list has just known names, and needs no CSV reader.
fn Roster.players_in_simple(self, list: Str) -> List<PlayerId>? {
  claim if result is some(players) {
    players.size == list.parts(',').size
      and every at, name in list.split(',') { @find(name) == players[at] }
  }

  if list.starts_with("\u{feff}") or list.bytes.find_in(special) is not none { return none }

  var players = List<PlayerId>()
  players.reserve(lineup_size)
  for name in list.split(',') { players.push(try @find(name)) }
  players
}
