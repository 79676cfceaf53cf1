import sim
import ./options { Options }
import ./samples { Counts, chances_of, header, rounding }

fn complaint(text: Str) -> Text {
  _ = Roster.parse(text) catch e { return "{e}" }
  "accepted"
}

fn Roster.players(self) -> List<Player> {
  List.filled_by(@names.size, id => Player { name: @names[id], chances: @chances[id] })
}

fn ten_players() -> Roster {
  names = ["A", "B", "C", "D", "E", "F", "G", "H", "Peña", "\"Ruth, Babe\""]
  Roster.parse(header + names.map(name => "{name},1,1,1,1,1,5\n").join(""))
}

// Returns the text with a few pieces put in, or in place of a character.
fn damaged(text: Str, times: Size) -> Text {
  var changed = "{text}"
  for _ in 0..times {
    at = Sim.below(changed.size + 1)
    end = min(at + Sim.below(2), changed.size)
    if not changed.is_boundary(at) or not changed.is_boundary(end) { continue }
    piece = sim.one_of([
      "",
      ",",
      "\"",
      "\r",
      "\n",
      "\r\n",
      " ",
      "-",
      ".",
      "0",
      "e",
      "A",
      "É",
      "\u{feff}",
      "9007199254740993",
    ])
    changed.replace_range(at, end, piece)
  }

  changed
}

// ---- Reading the file ----

test "counts become chances" (counts: Counts) {
  roster = Roster.parse("{header}Ames,{counts.map(count => "{count}").join(",")}")
  expect roster.players() == [Player { name: "Ames", chances: chances_of(counts) }]
}

test "a spreadsheet's file is read, with its columns in any order" {
  text = "\u{feff}Out, Name,home_run,triple,double,single,walk\r\n.5, Ames ,.25,0,0,.125, .125\r\n"
  expect Roster.parse(text).players()
    == [Player { name: "Ames", chances: [0.125, 0.125, 0.0, 0.0, 0.25, 0.5] }]
}

test "rounded chances are scaled to add up to 1" {
  roster = Roster.parse("{header}Ames,.08,.15,.05,0,.03,{each(".68", ".70")}")
  expect roster.players()[0].chances.sum().is_near(1.0, rounding)
}

test "chances that miss 1 by more than 0.01 are refused" {
  text = "{header}Ames,.08,.15,.05,0,.03,{each(".6799", ".7001")}"
  expect Roster.parse(text) fails BadLine { problem: :bad_total(_), .. }
}

test "a bad header is refused" {
  expect complaint("") == "line 1: there's no column called name"
  expect complaint("name,walk,single,double,home_run,out")
    == "line 1: there's no column called triple"
  expect complaint("strikeout,{header}")
    .starts_with("line 1: the column \"strikeout\" isn't one of")
  expect Roster.parse("OUT,{header}") fails BadLine { problem: :not_csv(:duplicate_column), .. }
}

test "a bad player is refused, with his line" {
  expect complaint("{header}Ames,1,1,1,1,1,1\n\nAMES,1,1,1,1,1,1")
    == "line 4: AMES is already in the roster"
  expect complaint("{header} ,1,1,1,1,1,1") == "line 2: a player needs a name"
  expect complaint("{header}Ames,0,0,0,0,0,0")
    == "line 2: a player needs at least one plate appearance"
  expect complaint("{header}Ames,.08,.15,.05,0,.3,.69")
    == "line 2: chances have to add up to 1, but these add up to 1.27"
  expect complaint("{header}Ames,1,1,{each("-1", "", "x", "NaN", "Infinity", "1e999")},1,1,1")
    == "line 2: double has to be a number that isn't negative"
  expect Roster.parse("{header}Ames,1e308,1e308,0,0,0,1") fails BadLine {
    problem: :bad_total(_),
    ..,
  }

  expect Roster.parse("{header}Ames,1,1") fails BadLine { line: 2, problem: :not_csv(_) }
}

test "a roster may say where each player can field" {
  roster = Roster.parse(" Fielding,{header}ss/2B,Ames,1,1,1,1,1,5\n,Boyd,1,1,1,1,1,5")
  expect roster.fielding == [[:shortstop, :second_base], [:designated_hitter]]
  expect roster.players() == Roster.parse("{header}Ames,1,1,1,1,1,5\nBoyd,1,1,1,1,1,5").players()
  expect ten_players().fielding.is_empty()
}

test "a bad fielding cell is refused, with its line" {
  for (cell, reason) in [
    ("LF/OF", "OF isn't one of C, 1B, 2B, 3B, SS, LF, CF, RF, DH, P"),
    ("c / C", "C is there twice"),
    ("SS/", "a slash needs a place on each side"),
  ] {
    expect complaint("fielding,{header}C,Ames,1,1,1,1,1,5\n\n{cell},Boyd,1,1,1,1,1,5")
      == "line 4: in the fielding \"{cell}\", {reason}"
  }
}

test "a damaged roster is refused, or still has chances that add up to 1" (at: u16, byte: u8?) {
  var bytes = copy "{header}Ames,50,100,30,3,20,400\n\"B, C\",.1,.15,.05,0,3e-2,.67\n".bytes
  index = Int(at) % bytes.size
  if byte is some(new) { bytes[index] = new } else { bytes.truncate(index) }
  roster = Roster.parse(bytes.utf8_lossy()) catch _ { return }
  for player in roster.players() {
    expect player.chances.all(chance => chance >= 0.0)
    expect player.chances.sum().is_near(1.0, rounding)
  }
}

fn empty_cells(count: Size) -> List<Text> {
  List.filled_by(count, _ => "{sim.one_of(["", "", " ", "  ", "\"\"", "\" \"", "\t", "\u{a0}"])}")
}

// The last row may be a mistake, so that its line number is compared too.
test "an empty row anywhere below the header is read as a blank line is" (
  has_fielding: Bool,
  empty_rows: [Bool; 4],
) {
  (heading, place_cell) = if has_fielding { ("fielding,", "C,") } else { ("", "") }
  players = ["A,1,1,1,1,1,5", "B,.1,.1,0,0,0,.8", sim.one_of(["C,1,1,1,1,1,1", "C,,,,,,", "a,1"])]
  ending = sim.one_of(["\n", "\r\n"])
  var cleared = "{heading}{header}", blank = "{heading}{header}"
  for at, is_empty in empty_rows {
    if is_empty {
      cleared.add("{empty_cells(column_count + Int(has_fielding)).join(",")}{ending}")
      blank.add(ending)
    }

    player = players.get(at) else break
    cleared.add("{place_cell}{player}{ending}")
    blank.add("{place_cell}{player}{ending}")
  }

  expect complaint(cleared) == complaint(blank)
  if complaint(blank) == "accepted" { expect Roster.parse(cleared) == Roster.parse(blank) }
}

test "a row with no name is refused if any cell has something, or a cell is missing or extra" {
  var cells = List.filled(column_count + 1, "")
  cells[each(1..=column_count)] = each("0", "C")
  expect complaint("{header.trim()},fielding\n,,,,,,,\n{cells.join(",")}")
    == "line 3: a player needs a name"
  expect Roster.parse("{header}{each(" ", ",,,,,", ",,,,,,,")}\n") fails BadLine {
    line: 2,
    problem: :not_csv(:wrong_cell_count),
  }

  expect complaint(",,,,,,\n{header}") == "line 1: there's no column called name"
}

test "a simple roster is read as the CSV library reads it" (changes: u8) {
  start = sim.one_of([header, "name,out,home_run,triple,double,single,walk\r\n"])
  rows = damaged("A,50,100,30,3,20,400\n Peña ,.1,.15,.05,0,3e-2,.67\r\né,1,1,1,1,1,1", changes % 3)
  text = "{damaged(start, Int(changes % 8 == 7))}{rows}"
  simple = read_simple(text) else {
    expect changes % 3 > 0 or changes % 8 == 7
    return
  }

  expect simple == read_any(text)
}

// ---- Names, and lists of them ----

test "a lineup is chosen by names, however they're typed" {
  expect ten_players().lineup("\"ruth, babe\", PEÑA ,h,g,f,e,d,c,b").players
    == [9, 8, 7, 6, 5, 4, 3, 2, 1]
  expect ten_players().first_nine().players == [0, 1, 2, 3, 4, 5, 6, 7, 8]
}

test "one player is chosen as in a lineup, or with no quotes" {
  expect ten_players().player(each(" PEÑA ", "\"peña\"")) == 8
  expect ten_players().player(each("\"ruth, babe\"", "Ruth, Babe")) == 9
  expect ten_players().player(each("", "Z", "A,B", "\"A")) fails :unknown(_)
}

test "a bad lineup is refused" {
  expect ten_players().lineup("A,B") fails :wrong_size(2)
  expect ten_players().lineup("A,B,C,D,E,F,G,H, Z") fails :unknown("Z")
  expect ten_players().lineup("A,B,C,D,E,F,G,H,a") fails :repeated("A")
  expect ten_players().lineup(each("", "A\nB", "\"A")) fails :not_csv
  expect Roster.parse(header).first_nine() fails :short_roster(0)
}

test "a lineup is listed as the roster spells it, with quotes around a comma" {
  roster = ten_players()
  expect roster.list_of(roster.lineup("h, PEÑA ,\"ruth, babe\",\"g\",f,e,d,c,b"))
    == "H,Peña,\"Ruth, Babe\",G,F,E,D,C,B"
}

fn is_read_as(roster: Roster, list: Str, lineup: Lineup) -> Bool {
  options = Options.parse(["improve", "team.csv", "--bench", "--lineup", list]) catch _ {
    return false
  }

  :improve(_, improve) = options.command else return false
  (roster.lineup(improve.lineup else return false) catch _ { return false }) == lineup
}

test "--lineup reads back a list with any name, which has quotes only if it needs them" {
  pieces = ["", "x", "3", ".", "-", " ", ",", "\"", "\r", "\n", "\t", "\u{feff}", "\u{200e}", "é"]
  (first, slot) = (pieces[each(0..pieces.size)], each(0, 1, 8))
  for second in pieces {
    for third in pieces {
      var names: List<Text> = ["A", "B", "C", "D", "E", "F", "G", "H", "I"], text = "{header}"
      names[slot] = unicode.trim("{first}{second}{third}")
      if names[slot].is_empty() { continue }
      for name in names {
        csv.add_exact_row(edit text, [name, "1", "1", "1", "1", "1", "5"], ',')
      }

      roster = Roster.parse(text)
      (lineup, bare) = (roster.first_nine(), names.join(","))
      expect is_read_as(roster, roster.list_of(lineup), lineup)
      expect (roster.list_of(lineup) == bare) == is_read_as(roster, bare, lineup)
    }
  }
}

test "a simple lineup is read as the CSV library reads it" (changes: u8) {
  list = damaged("a,B, c ,PEÑA", changes % 3)
  simple = ten_players().players_in_simple(list) else {
    expect changes % 3 > 0
    return
  }

  expect simple == ten_players().players_in_any(list)
}

test "each character in and around Latin-1 has the library's key" {
  for code in 0..0x400 {
    letter = Char.of(u32(code)) else panic("these are all characters")
    for name in ["{letter}", "E{letter}", "{letter}É{letter}"] {
      expect key_of(name) == unicode.name_key(name)
    }
  }
}
