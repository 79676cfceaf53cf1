fn ended(edit line: Line) -> Text {
  var text = ""
  line.end(bytes => text.add(bytes.utf8_lossy()))
  text
}

fn laid_out(rows: [[Text; 3]]) -> Text {
  widths = List.filled_by(3, at => rows.map(row => width_of(row[at])).max() else 0)
  var line = Line(), text = ""
  for row in rows {
    line.left(row[0], widths[0])
    line.right(row[1], widths[1])
    line.left(row[2], widths[2])
    text.add(ended(edit line))
  }

  text
}

fn by_library(rows: [[Text; 3]]) -> Text {
  unicode.format_table(rows.map(row => row.map(cell => cell)), [:left, :right, :left])
}

test "any cells are laid out as the library would" (rows: List<[Text; 3]>) {
  expect laid_out(rows) == by_library(rows)
}

test "each character in and around the Latin ones is laid out as the library would" {
  for code in List.filled_by(0x400, at => Int(at))
      + [0x61c, 0x200e, 0x2028, 0x202e, 0x5927, 0xfe0f] {
    letter = Char.of(u32(code)) else panic("these are all characters")
    rows: List<[Text; 3]> = [["a{letter}", "{letter}", "{letter}"], ["one", "two", "three"]]
    expect laid_out(rows) == by_library(rows)
  }
}

test "a figure has four places, and no sign if it's 0" {
  for (figure, style, text) in [
    (0, Style.signed, "0.0000"),
    (2500, :signed, "+0.2500"),
    (-2500, :signed, "-0.2500"),
    (99_999, :plain, "9.9999"),
    (100_000, :plain, "10.0000"),
    (60_000_001, :signed, "+6000.0001"),
  ] {
    var line = Line()
    line.left_figure(i32(figure), style, 10)
    line.right_figure(i32(figure), style, 10)
    expect ended(edit line) == "{text.pad_end(10)}  {text.pad_start(10)}\n"
    expect figure_text(i32(figure)) == text.trim_prefix("+")
  }
}
