// Lays out tables a line at a time, as `unicode.format_table` would, so none has to be held whole.
import unicode
import ./figure { Figure, per_unit }

const column_gap = 2

// The cells of a line so far. `gap` is the spaces that are owed, since a line doesn't end in any.
// `texts` has those that were added by `left`, for the claims about which names are printed.
pub type Line {
  bytes: List<u8>,
  gap: Int = 0,
  pub readonly texts: ProofOnly<List<Text>> = proof_only([]),
}

// Whether a figure that's above 0 has a plus sign.
pub type Style = plain | signed

// Returns the columns that a text takes, if it has only printable ASCII and the Latin letters from
// U+00C0 to U+027F. Those take one column each, and need none of Unicode's tables.
fn latin_width(text: Str) -> Size? {
  var width = 0
  for byte in text.bytes {
    match byte {
      ' '..='~' | 0xc3..=0xc9 => width += 1
      0x80..=0xbf => {}
      else => return none
    }
  }

  width
}

// Replaces or drops the characters that could break a table.
fn made_safe(text: Str) -> Text { unicode.format_table([["{text}"]], []).trim_suffix("\n") }

pub fn width_of(text: Str) -> Size {
  latin_width(text) else unicode.display_width(made_safe(text))
}

pub fn figure_width(figure: Figure, style: Style) -> Size {
  var width = "0.0000".size + Int(figure < 0 or (figure > 0 and style is :signed))
  var tens = Int(figure).abs() / (10 * per_unit)
  while tens > 0 { (width, tens) = (width + 1, tens / 10) }
  width
}

// Writes a figure as a table would, for use in a sentence.
pub fn figure_text(figure: Figure) -> Text {
  var line = Line()
  line.add_figure(figure, :plain)
  line.bytes.utf8_lossy()
}

pub fn Line.new() -> Line {
  claim result.texts.is_empty()

  var bytes = List<u8>()
  bytes.reserve(128)
  Line { bytes }
}

// Adds a cell at the left of a column that has this width.
pub fn Line.left(edit self, text: Str, width: Size) {
  claim @texts == old @texts + [text]
  claim (old @bytes).is_prefix_of(@bytes)
  claim if latin_width(text) is not none { @bytes.ends_with(text) }

  @add(text)
  @gap += width - width_of(text) + column_gap
  @texts = proof_only(@texts + [text])
}

pub fn Line.right(edit self, text: Str, width: Size) {
  @gap += width - width_of(text)
  @add(text)
  @gap += column_gap
}

pub fn Line.left_figure(edit self, figure: Figure, style: Style, width: Size) {
  @add_figure(figure, style)
  @gap += width - figure_width(figure, style) + column_gap
}

pub fn Line.right_figure(edit self, figure: Figure, style: Style, width: Size) {
  @gap += width - figure_width(figure, style)
  @add_figure(figure, style)
  @gap += column_gap
}

// Passes the line to `print`, and starts a new one.
pub fn Line.end<E>(edit self, print: fn([u8]) fails E) {
  claim if succeeds { @texts.is_empty() }

  @bytes.push('\n')
  print(@bytes)
  @bytes.clear()
  @gap = 0
  @texts = proof_only([])
}

fn Line.add(edit self, text: Str) {
  if latin_width(text) is none { @add_safe(made_safe(text)) } else { @add_safe(text) }
}

fn Line.add_safe(edit self, text: Str) {
  if text.is_empty() { return }
  @pad()
  @bytes.extend(text)
}

fn Line.pad(edit self) { @bytes.grow_by(replace(edit @gap, 0), ' ') }

fn Line.add_figure(edit self, figure: Figure, style: Style) {
  @pad()
  if figure < 0 { @bytes.push('-') } else if figure > 0 and style is :signed { @bytes.push('+') }
  size = Int(figure).abs()
  if size >= 10 * per_unit { @bytes.extend_number(size / (10 * per_unit), 10) }
  @bytes.extend([
    digit(size / per_unit),
    '.',
    digit(size / 1000),
    digit(size / 100),
    digit(size / 10),
    digit(size),
  ])
}

fn digit(number: Size) -> u8 { '0' + u8(number % 10) }
