import sim

test "the usual options are read as the library reads them" (size: u8) {
  var words: List<Str> = [
    sim.one_of(["score", "improve", "help"]),
    sim.one_of(["a.csv", "score", "", "-", "-3"]),
  ]
  for _ in 0..size % 5 {
    words.push(sim.one_of([
      "-l", "--lineup", "-p", "--pin", "--innings", "--max-batters", "--", "b", "--bench", "--keep",
      "--rest",
    ]))
    words.push(sim.one_of([
      "3", "9", "007", "4", "10", "21", "301", "0", "+5", "-5", "", "A,B", "-h",
    ]))
  }

  usual = usual_options(words) else return
  expect usual == any_options(words)
}

test "a line such as the README's doesn't need the library" {
  expect usual_options([
    "improve", "a.csv", "-l", "A", "--pin", "9", "--lineup", "B", "--innings", "7",
  ]) == Options { innings: 7, command: :improve("a.csv", Improve { lineup: "B", pins: [9] }) }
}
