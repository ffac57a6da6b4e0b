// Keeps typed text from turning round the words and figures beside it. This works on the text
// itself, and not with <bdi>, since the record, refusals and questions are plain sentences.

// Whatever is between these two finds its own direction, and has no effect on what's outside.
const isolate = "\u{2068}"
const end_isolate = "\u{2069}"

// The invisible characters that set the direction of all that follows, or end such a stretch.
fn is_control(letter: Char) -> Bool { letter is '\u{202a}'..='\u{202e}' | '\u{2066}'..='\u{2069}' }

// The blocks that Unicode keeps for scripts that run from right to left, and its invisible mark for
// that direction.
fn is_right_to_left(letter: Char) -> Bool {
  letter is '\u{590}'..='\u{8ff}' | '\u{200f}' | '\u{fb1d}'..='\u{fdff}' | '\u{fe70}'..='\u{fefe}'
    | '\u{10800}'..='\u{10fff}' | '\u{1e800}'..='\u{1efff}'
}

fn ends_paragraph(letter: Char) -> Bool {
  letter is '\n' | '\r' | '\u{1c}'..='\u{1e}' | '\u{85}' | '\u{2029}'
}

pub fn has_controls(text: Str) -> Bool { text.chars.any(is_control) }

pub fn without_controls(text: Str) -> Text {
  if not has_controls(text) { return text }
  var kept = ""
  for letter in text.chars {
    if not is_control(letter) { kept.push_char(letter) }
  }

  kept
}

// Typed text, ready to be shown or put in a sentence. Most comes back as it is.
pub fn isolated(typed: Str) -> Text {
  plain = without_controls(typed)
  if not plain.chars.any(is_right_to_left) { return plain }

  // The end of a paragraph would end the isolation too.
  var line = ""
  for letter in plain.chars {
    line.push_char(if ends_paragraph(letter) { ' ' } else { letter })
  }

  "{isolate}{line}{end_isolate}"
}

// Makes an entry of the record safe to show. Earlier releases put typed text there as it was, so it
// could turn the rest of the sentence round. This drops every control but those that `isolated`
// adds.
pub fn without_stray_controls(sentence: Str) -> Text {
  var shown = ""
  for index, piece in sentence.split_text(isolate).list() {
    shown += match piece.cut_text(end_isolate) {
      (typed, some(rest)) if index > 0 => isolated(typed) + without_controls(rest)
      else => without_controls(piece)
    }
  }

  shown
}
