import random
import ./plain_field
import ./samples

fn field_of(cells: Str, has_dh: Bool = true) -> Field {
  Field { players: cells.split(',').map(place.parse), has_dh }
}

fn backward() -> Lineup { Lineup([8, 7, 6, 5, 4, 3, 2, 1, 0]) }

test "anyone can be the DH, but a pitcher needs his code" {
  cells = "C,1B,2B,3B,SS,LF,CF,RF"
  expect field_of("{cells},{each("P", "C", "")}").first_gap(backward()) is none
  expect field_of("{cells},RF/P", has_dh: false).first_gap(backward()) is none
  expect field_of("{cells},{each("DH", "C", "")}", has_dh: false).first_gap(backward()) == :pitcher
}

test "the field is covered even if all nine have to leave their usual place" {
  field = field_of("1B/C,2B/1B,3B/2B,SS/3B,LF/SS,CF/LF,RF/CF,P/RF,DH/P", has_dh: false)
  expect field.fielders(backward()) == [0, 1, 2, 3, 4, 5, 6, 7, 8]
}

test "usual places count for more than the roster's order, which settles the rest" {
  expect field_of("1B/C,C/1B,2B,3B,SS,LF,CF,RF,").fielders(backward())
    == [1, 0, 2, 3, 4, 5, 6, 7, 8]
  expect field_of("C,1B/2B,1B/2B,3B,SS,LF,CF,RF,C").fielders(backward())
    == [0, 1, 2, 3, 4, 5, 6, 7, 8]
}

// Someone can play each place, but the one shortstop is needed at second.
test "the gap is the first place that can't be filled along with those before it" {
  expect field_of("C,1B,SS/2B,3B,LF,LF,CF,RF,").first_gap(backward()) == :shortstop
  expect field_of(",,,,,,,,").first_gap(backward()) == :catcher
}

test "the fielders and the gap are those found by trying every way" {
  set_time_limit(120s)
  var rng = random.new(u64(each(0..400))), ids = List.filled_by(12, id => Size(id))
  field = Field { players: ids.map(_ => samples.any_places(edit rng)), has_dh: rng.below(2) == 0 }
  rng.shuffle(edit ids)
  lineup = Lineup(ids[..lineup_size])
  expect field.fielders(lineup) == plain_field.fielders(field, lineup)
  expect field.first_gap(lineup)?.code == plain_field.first_gap(field, lineup.players)

  players = ids[..rng.below(13)]
  expect field.first_gap_among(players)?.code == plain_field.first_gap(field, players)
}
