// The places in the field, and which of them a player can play.
import unicode

pub table Place     | code: Str {
  catcher           | "C"
  first_base        | "1B"
  second_base       | "2B"
  third_base        | "3B"
  shortstop         | "SS"
  left_field        | "LF"
  center_field      | "CF"
  right_field       | "RF"
  designated_hitter | "DH"
  pitcher           | "P"
}

// The places that are listed for a player, with his usual one first.
pub type Places = List<Place> where it.size > 0

pub type Mistake = unknown(Text) | repeated(Place) | stray_slash

pub Mistake is Shown {
  fn text(self) -> Text {
    match self {
      :unknown(code) => "{code} isn't one of {Place.all.map(place => "{place.code}").join(", ")}"
      :repeated(place) => "{place.code} is there twice"
      :stray_slash => "a slash needs a place on each side"
    }
  }
}

// Reads a cell such as "SS/2B".
pub fn parse(cell: Str) -> Places {
  if unicode.trim(cell).is_empty() { return [:designated_hitter] }

  var places = List<Place>()
  for written in cell.split('/') {
    code = unicode.trim(written)
    if code.is_empty() { fail Mistake.stray_slash }
    place = Place.all.first_where(each => each.code.equals_no_case_ascii(code))
      else fail Mistake.unknown(code)
    if places.has(place) { fail Mistake.repeated(place) }
    places.push(place)
  }

  places
}
