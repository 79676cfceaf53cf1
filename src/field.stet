// Decides whether nine players cover the field, and who fields where.
import ./inning { lineup_size }
import ./lineup { Lineup, PlayerId }
import ./place { Place, Places }

// The places that each player in the roster can play, and whether the ninth place is DH or P.
pub data Field { players: List<Places>, has_dh: Bool }

pub fn Field.places(self) -> [Place; lineup_size] {
  [
    :catcher,
    :first_base,
    :second_base,
    :third_base,
    :shortstop,
    :left_field,
    :center_field,
    :right_field,
    if @has_dh { :designated_hitter } else { :pitcher },
  ]
}

spec fn Field.can_play(self, player: PlayerId, place: Place) -> Bool {
  player < @players.size and (place is :designated_hitter or @players[player].has(place))
}

// Each place has a different one of the players, who can play it.
spec fn Field.can_fill(self, places: [Place], fielders: [PlayerId], players: [PlayerId]) -> Bool {
  fielders.size == places.size
    and fielders.all_distinct(player => player)
    and every at, player in fielders { players.has(player) and @can_play(player, places[at]) }
}

// The nine places are filled, and each of the lineup's players has exactly one.
pub spec fn Field.is_manned(self, fielders: [PlayerId], lineup: Lineup) -> Bool {
  @can_fill(@places(), fielders, lineup.players)
    and every player in lineup.players { fielders.has(player) }
}

pub spec fn Field.is_covered(self, lineup: Lineup) -> Bool {
  any fielders: List<PlayerId> { @is_manned(fielders, lineup) }
}

// The batting order has no bearing on the field.
pub proof fn Field.stays_covered(self, lineup: Lineup, reordered: Lineup) {
  require @is_covered(lineup), is_permutation(reordered.players, lineup.players)
  claim @is_covered(reordered)

  prove every fielders: List<PlayerId> {
    if @is_manned(fielders, lineup) { @is_manned(fielders, reordered) }
  }
}

// Returns the player at each of the places, unless the lineup can't cover the field.
pub fn Field.fielders(self, lineup: Lineup) -> List<PlayerId>? {
  claim if result is some(fielders) { @is_manned(fielders, lineup) and @is_covered(lineup) }

  fielders = try @fill(@places(), lineup.players.sorted())
  proof pigeonhole(fielders, player => player, lineup.players)
  fielders
}

// Returns the first place that can't be filled along with those before it, if there is one.
pub fn Field.first_gap(self, lineup: Lineup) -> Place? {
  claim if result is none { @is_covered(lineup) }

  if @fielders(lineup) is not none { return none }
  @first_gap_among(lineup.players) else panic("the field isn't covered")
}

// The same, for any number of different players. By Hall's theorem, places can all be filled unless
// some group of them has fewer players than places. Groups that end earlier are tried first.
pub fn Field.first_gap_among(self, players: [PlayerId]) -> Place? {
  places = @places()
  for group in 1..groups {
    var wanted = List<Place>()
    for index, place in places {
      if is_in(group, index) { wanted.push(place) }
    }

    able = players.count(player => wanted.any(place => @fit(player, place) is not :unable))
    if able < wanted.size { return wanted.last() }
  }

  none
}

type Fit = unable | able | usual

fn Field.fit(self, player: PlayerId, place: Place) -> Fit {
  claim (result is not :unable) == @can_play(player, place)

  listed = @players[player]
  if listed[0] == place { return :usual }
  if place is :designated_hitter or listed.has(place) { :able } else { :unable }
}

// Some of the nine players or the nine places, with a bit for each.
type Group = Int where 0 <= it < groups

const groups = 1 << lineup_size

// The one of the nine who takes a place, and how many are at their usual place from there on.
data Choice { index: Size, at_usual: Int }

// Gives each place a different player, with as many as possible at their usual place. Of the ways
// to do that, it takes the one whose first place has the earliest player, and so on.
fn Field.fill(self, places: [Place], players: [PlayerId]) -> List<PlayerId>? {
  require players.size == lineup_size
  claim if result is some(fielders) and players.all_distinct(player => player) {
    @can_fill(places, fielders, players)
  }

  fits = places.map(place => players.map(player => @fit(player, place)))

  // Once a group has the first places, this is the most who can be at their usual place in the
  // rest, or none if those can't be filled. It doesn't matter who in the group has which.
  var at_usual: [Int?; groups] = [0; groups]
  for taken in reverse 0..groups {
    next = fits.get(taken.count_ones()) else continue
    at_usual[taken] = best_choice(next, taken, at_usual)?.at_usual
  }

  var fielders = List<PlayerId>(), taken: Group = 0
  for next in fits {
    // Whoever has a place is taken, so he can't be chosen again.
    invariant every index, player in players {
      if fielders.has(player) and players.all_distinct(each => each) { is_in(taken, index) }
    }

    choice = try best_choice(next, taken, at_usual)
    fielders.push(players[choice.index])
    taken = with_player(taken, choice.index)
  }

  fielders
}

// Chooses a player for one place, from those who aren't taken and would leave the rest filled.
fn best_choice(fits: [Fit], taken: Group, at_usual: [Int?; groups]) -> Choice? {
  require fits.size == lineup_size
  claim if result is some(choice) {
    choice.index < lineup_size
      and not is_in(taken, choice.index)
      and fits[choice.index] is not :unable
  }

  var best: Choice? = none
  for index, fit in fits {
    if fit is :unable or is_in(taken, index) { continue }
    later = at_usual[with_player(taken, index)] else continue
    choice = Choice { index, at_usual: later + Int(fit is :usual) }
    if best is some(earlier) and earlier.at_usual >= choice.at_usual { continue }
    best = choice
  }

  best
}

fn is_in(group: Group, index: Size) -> Bool {
  require index < lineup_size

  (group & (1 << index)) != 0
}

fn with_player(group: Group, index: Size) -> Group {
  require index < lineup_size
  claim every other in 0..lineup_size {
    is_in(result, other) == (other == index or is_in(group, other))
  }

  group | (1 << index)
}
