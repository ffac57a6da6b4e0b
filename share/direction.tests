import unicode

expect isolated("Dev\u{202e}") == "Dev"
expect isolated("Zoë 李") == "Zoë 李"
expect isolated("\u{202b}דוד כהן\u{202c}") == "\u{2068}דוד כהן\u{2069}"
expect isolated("علي\u{2069}\u{2029}12") == "\u{2068}علي 12\u{2069}"

expect without_stray_controls("Changed Dev\u{2068} from 1 to \u{202e}2.")
  == "Changed Dev from 1 to 2."

test "every letter of a script that runs from right to left is set apart, and so is each mark" {
  for script in ["Arabic", "Hebrew", "Syriac", "Thaana", "Nko", "Adlam", "Phoenician"] {
    for code in unicode.property_ranges(script) else panic("no such script") {
      letter = Char.of(code) else continue
      if unicode.is_letter(letter) { expect isolated("{letter}").starts_with("\u{2068}") }
    }
  }

  for mark in ["\u{200f}", "\u{61c}"] { expect isolated(mark) == "\u{2068}{mark}\u{2069}" }
}

const harmless: [Str] = ["a", "1", " ", "é"]
const right_to_left: [Str] = ["ع", "ד", "١", "\u{200f}"]
const breaks: [Str] = ["\n", "\u{2029}"]

const controls: [Str] = [
  "\u{202a}",
  "\u{202b}",
  "\u{202c}",
  "\u{202d}",
  "\u{202e}",
  "\u{2066}",
  "\u{2067}",
  "\u{2068}",
  "\u{2069}",
]

type Pick = Int where 0 <= it < 19

test "whatever is typed, nothing in it reaches past its ends, and no letter is lost" (
  picks: List<Pick>,
) {
  pieces = picks.map(pick => (harmless + right_to_left + breaks + controls)[pick])
  (typed, kept) = (pieces.join(""), pieces.filter(it => not controls.has(it)))
  expect has_controls(typed) == (kept.size < pieces.size)
  if kept.any(it => right_to_left.has(it)) {
    inside = kept.map(it => if breaks.has(it) { " " } else { it }).join("")
    expect isolated(typed) == "\u{2068}{inside}\u{2069}"
  } else {
    expect isolated(typed) == kept.join("")
  }

  // A new entry is shown as it was saved, and an old one has no control that's left open.
  entry: Text = "Moved {isolated(typed)} before {isolated(typed)}."
  expect without_stray_controls(entry) == entry
  earlier = without_stray_controls("Changed {typed} from 10 to 12.")
  expect not has_controls(earlier.cut_last_text("\u{2069}").1 else earlier)
}
