// Reads bases as a scoreboard shows them, such as "1-3" for runners on first and third.
fn on(picture: Str) -> Bases {
  Bases { first: picture.has('1'), second: picture.has('2'), third: picture.has('3') }
}

test "a walk moves only the runners who are forced" {
  expect play(on("---"), :walk) == Play { bases: on("1--") }
  expect play(on("-23"), :walk) == Play { bases: on("123") }
  expect play(on("1-3"), :walk) == Play { bases: on("123") }
  expect play(on("--3"), :walk) == Play { bases: on("1-3") }
  expect play(on("123"), :walk) == Play { bases: on("123"), runs: 1 }
}

test "hits with the bases loaded" {
  expect play(on("123"), :single) == Play { bases: on("12-"), runs: 2 }
  expect play(on("123"), :double) == Play { bases: on("-23"), runs: 2 }
  expect play(on("123"), :triple) == Play { bases: on("--3"), runs: 3 }
  expect play(on("123"), :home_run) == Play { bases: on("---"), runs: 4 }
}
