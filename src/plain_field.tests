// Who fields where, by listing every way to fill the places. It calls none of field.stet's code.
import ./field { Field }
import ./lineup { Lineup, PlayerId }

pub fn codes(field: Field) -> List<Text> {
  ["C", "1B", "2B", "3B", "SS", "LF", "CF", "RF", if field.has_dh { "DH" } else { "P" }]
}

fn ways_to_fill(field: Field, players: [PlayerId], places: [Text]) -> List<List<PlayerId>> {
  var ways: List<List<PlayerId>> = [[]]
  for code in places {
    able = players.filter(
      player => code == "DH" or field.players[player].any(place => place.code == code)
    )
    ways =
      ways.flat_map(way => able.filter(player => not way.has(player)).map(next => way + [next]))
  }

  ways
}

pub fn is_covered(field: Field, lineup: Lineup) -> Bool {
  not ways_to_fill(field, lineup.players, codes(field)).is_empty()
}

pub fn fielders(field: Field, lineup: Lineup) -> List<PlayerId>? {
  places = codes(field)
  ways_to_fill(field, lineup.players, places).min_by(way => {
    var moved = 0
    for at, player in way { moved += Int(field.players[player][0].code != places[at]) }
    (moved, copy way)
  })
}

pub fn first_gap(field: Field, players: [PlayerId]) -> Text? {
  places = codes(field)
  for at, code in places {
    if ways_to_fill(field, players, places[..at + 1]).is_empty() { return code }
  }

  none
}
