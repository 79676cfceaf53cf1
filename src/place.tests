test "places are read in order, whatever their case and the spaces around them" {
  expect parse("C/1B/2B/3B/SS/LF/CF/RF/DH/P") == Place.all
  expect parse(each("SS/2B", "ss / 2b", "\u{a0}Ss\t/2B ")) == [:shortstop, :second_base]
}

test "an empty cell means DH" { expect parse(each("", " ")) == [:designated_hitter] }

test "a cell with a mistake is refused" {
  expect parse("LF/ OF") fails :unknown("OF")
  expect parse(each("S S", "SS 2B", "SS,2B", "ſſ", "1")) fails :unknown(_)
  expect parse("c/1B/ C") fails :repeated(:catcher)
  expect parse(each("/", "C/", "/C", "C//1B", "C/ /1B")) fails :stray_slash
}
