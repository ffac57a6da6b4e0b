// What's refused in a name, a detail, a description or a note. It isn't part of their types, since
// earlier releases saved such text, and that has to open.
import calls
import ../share/direction

// `direction.isolated` makes any text safe to show, but a form quotes someone else's save as it is.
// A field that's left as it was isn't refused.
pub fn check(field: Str, entered: Str, former: Str = "") {
  if entered == former or not direction.has_controls(entered) { return }
  fail calls.invalid(
    "This has an invisible character that changes the direction of text. Type it in instead of pasting it.",
    field: field,
  )
}
