// The players, and which of them a name means. One part reads them from a file, and the other reads
// and writes lists of their names.
part roster_file, roster_names

import csv
import unicode
import ./inning { lineup_size }
import ./lineup { Lineup, PlayerId }
import ./matrix { Chances }
import ./place { Places }
import ./plays { Outcome }

data Player { name: Text, chances: Chances }

// A player has the same index in each list, though `fielding` is empty if there's no such column.
// `ids` finds a player by the `unicode.name_key` of his name.
pub type Roster {
  pub readonly names: List<Text>,
  pub readonly chances: List<Chances>,
  pub readonly fielding: List<Places> = [],
  ids: Map<Text, PlayerId>,
}
  claim @chances.size == @names.size
  // Each name finds its own player, so no two players' names match, and no other name finds one.
  claim every id, name in @names { @ids.get(key_of(name)) == id }
  claim every key, id in @ids { id < @names.size and key_of(@names[id]) == key }

fn Roster.add(edit self, take player: Player) {
  claim if succeeds {
    @names == old @names + [old player.name]
      and identical(@chances, old @chances + [old player.chances])
  }

  key = key_of(player.name)
  if @ids.has(key) { fail LineProblem.repeated_name(player.name) }
  @ids[key] = @names.size
  @chances.push(player.chances)
  @names.push(take player.name)
}

fn Roster.find(self, name: Str) -> PlayerId? {
  claim if result is some(id) { id < @names.size and key_of(@names[id]) == key_of(name) }
  claim if result is none {
    every listed in @names { key_of(listed) != key_of(name) }
  }

  @ids.get(key_of(name))
}

// Returns the `unicode.name_key`. For ASCII and Latin-1's letters, apart from ß, that's just the
// lower case, which needs none of Unicode's tables.
fn key_of(name: Str) -> Text {
  var key = copy unicode.trim(name).bytes
  for edit byte in key {
    match byte {
      'A'..='Z' | 0x80..=0x96 | 0x98..=0x9e => byte += 'a' - 'A'
      0..=0x7f | 0xc3 | 0xa0..=0xbf => {}
      else => return unicode.name_key(name)
    }
  }

  key.into_text() else panic("each letter became another")
}
