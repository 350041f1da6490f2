import ./fixtures { black, white }
import ./style { Style }
import ./theme { Frame }

const look = Look { font: "Arial", size: 20, color: black }

test "contrast agrees with WCAG's published ratios" {
  expect contrast(black, white).to_fixed(2) == "21.00"
  expect contrast(white, Color { red: 0x76, green: 0x76, blue: 0x76 }).to_fixed(2) == "4.54"
  expect contrast(Color { red: 255, green: 0, blue: 0 }, white).to_fixed(2) == "4.00"
  expect contrast(Color { red: 0, green: 0, blue: 255 }, white).to_fixed(2) == "8.59"
}

test "each run has its own contrast, unless it's blank" {
  faint = Style { color: white }
  runs = [Run { text: "a" }, Run { text: "b", style: faint }, Run { text: " ", style: faint }]
  coloring = Coloring.of(:text(runs), look, white)
  expect List.filled_by(coloring.runs.size, run => coloring.contrast_of(run))
    == [contrast(black, white), 1.0, none]
}

test "text wraps, and a paragraph is as tall as its largest run" {
  // This is 480 points wide, so a line holds 48 characters, and takes 24 points.
  format = Format { frame: Frame { x: 0, y: 0, width: 500, height: 100 }, look }
  large = Run { text: "b", style: Style { size: 45 } }
  expect text_height([], format).to_int() == 0
  expect text_height([Run { text: "é".repeat(48) }], format).to_int() == 2400
  expect text_height([Run { text: "é".repeat(49) }], format).to_int() == 4800
  expect text_height([Run { text: "a\n\nb" }], format).to_int() == 7200
  expect text_height([Run { text: "a" }, large], format).to_int() == 5400
  expect text_height([large, Run { text: "a" }], format).to_int() == 5400
  expect text_height([large, Run { text: "\na" }], format).to_int() == 7800
}

// A piece of text, and plain letters and LFs that take the same room.
table Spelling | text: Str            | plain: Str {
  letter       | "a"                  | "a"
  space        | " "                  | "a"
  tab          | "\t"                 | "a"
  accented     | "\u{e9}"             | "a"
  decomposed   | "e\u{301}"           | "a"
  japanese     | "売"                 | "aa"
  korean       | "한"                 | "aa"
  emoji        | "\u{1f4c8}"          | "aa"
  warning_sign | "\u{26a0}\u{fe0f}"   | "a"
  toned_thumb  | "\u{1f44d}\u{1f3fd}" | "aaaa"
  zero_width   | "a\u{200b}"          | "a"
  lf           | "a\n"                | "a\n"
  cr_lf        | "\r\n"               | "\n"
  cr           | "\r"                 | "\n"
  vertical_tab | "\u{b}"              | "\n"
  form_feed    | "\u{c}"              | "\n"
  next_line    | "\u{85}"             | "\n"
  line         | "\u{2028}"           | "\n"
  paragraph    | "\u{2029}"           | "\n"
}

test "text needs the same room however it's spelled, and wherever its runs end" (
  pieces: List<Spelling>,
) {
  // A line holds one letter, so that each letter's width shows in the height.
  format = Format { frame: Frame { x: 0, y: 0, width: 11, height: 100 }, look }
  text = pieces.map(piece => piece.text).join("")
  expected = text_height([Run { text: pieces.map(piece => piece.plain).join("") }], format)
  expect text_height([Run { text }], format) == expected
  expect text_height(text.char_list().map(char => Run { text: "{char}" }), format) == expected
}
