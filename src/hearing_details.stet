// Checks what's typed for a hearing's parties, case number and venue, and words it for the record.
import ../share/direction { isolated }
import ../share/hearing { Details }
import ./record
import ./typed_text

// `field` is its name in the form, and `what` in an entry. `was` is none for a new hearing.
data Detail { field: Text, what: Text, is_party: Bool = false, was: Text?, now: Text }

fn side_by_side(former: Details?, entered: Details) -> List<Detail> {
  // A new field won't compile until it's listed here.
  Details { claimant, respondent, reference, venue } = entered
  [
    Detail {
      field: "claimant",
      what: "the claimant",
      is_party: true,
      was: former?.claimant,
      now: claimant,
    },
    Detail {
      field: "respondent",
      what: "the respondent",
      is_party: true,
      was: former?.respondent,
      now: respondent,
    },
    Detail { field: "reference", what: "the case number", was: former?.reference, now: reference },
    Detail { field: "venue", what: "the venue", was: former?.venue, now: venue },
  ]
}

pub fn check(former: Details?, entered: Details) {
  for detail in side_by_side(former, entered) {
    typed_text.check(detail.field, detail.now, former: detail.was else "")
  }
}

pub fn describe_opening(entered: Details) -> Text {
  given = side_by_side(none, entered)
    .filter(detail => not detail.now.is_blank())
    .map(detail => Text("{detail.what} “{isolated(detail.now)}”"))
  last = given.size - 1
  "Opened the hearing, with {given[..last].join(", ")} and {given[last]}."
}

pub fn describe_changes(former: Details, entered: Details) -> Text {
  record.sentences(side_by_side(former, entered).map(detail => {
    what: Text = if detail.is_party { "{detail.what}'s name" } else { detail.what }
    record.describe_text(what, detail.was else "", detail.now)
  }))
}
