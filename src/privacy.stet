// Proves what the queries give away. Nothing calls this code. It calls the exports themselves, and
// compares their refusals too.
import calls { CallError }
import error
import server/backend { User }
import server/private_rows { Private }
import ../share/plan { Plan }
import ./contacts { Contact }
import ./estimates { SheetLine }
import ./hearings { Summary }
import ./participants { Participant }
import ./plans
import ./record { RecordPage }
import ./rows
import ./state { Sharing, State, WitnessKey }

// Every query that takes a hearing's id. Add a case for each new one.
pub type Query = summary | plan | participants | sheet | contacts | record(before: Text?)

type Reply =
  | summary(Summary)
  | plan(Plan)
  | participants(List<Participant>)
  | sheet(List<SheetLine>)
  | contacts(Map<Text, Contact>)
  | record(RecordPage)
  | refused(CallError)
  | failed(error.Error)

fn ask(db: State, user: User, id: Text, asked: Query) -> Reply {
  match asked {
    :summary => :summary(hearings.summary(user, db, id))
    :plan => :plan(plans.get(user, db, id))
    :participants => :participants(participants.list(user, db, id))
    :sheet => :sheet(estimates.my_sheet(user, db, id))
    :contacts => :contacts(contacts.ours(user, db, id))
    :record(before) => :record(record.newest(user, db, id, before))
  }
}

fn reply_to(db: State, user: User, id: Text, asked: Query) -> Reply {
  ask(db, user, id, asked) catch failure {
    match failure {
      CallError(refusal) => :refused(refusal)
      error.Error(fault) => :failed(fault)
    }
  }
}

// Anyone without a seat, such as a witness or the site's admin, gets one and the same refusal,
// whether or not the hearing exists.
pub fn stranger_learns_nothing(db: State, user: User, id: Text, asked: Query) -> ProofOnly<Bool>
    fails nothing {
  claim result

  if db.addresses.get(user.id) is some(address) and db.seats.has((id, address)) {
    return proof_only(true)
  }

  (reply, refusal) = (reply_to(db, user, id, asked), Reply.refused(rows.no_such_hearing()))
  proof_only(identical(reply, refusal))
}

// Giving, changing or clearing a witness's address makes no difference to any of those replies,
// unless the user is on that witness's side.
pub fn address_changes_no_reply(
  edit db: State,
  user: User,
  id: Text,
  asked: Query,
  key: WitnessKey,
  other: Sharing?,
) -> ProofOnly<Bool> fails nothing {
  claim result

  // This doesn't ask access.stet, or a slip there would change the rule along with the code.
  capacity = db.seat_of(user.id, key.0)?.capacity
  if (capacity == :claimant_team and key.1 == "claimant")
      or (capacity == :respondent_team and key.1 == "respondent") {
    return proof_only(true)
  }

  // `contacts.ours` has a claim of its own, which says that it only gives the user's side's rows.
  if asked is :contacts { return proof_only(true) }

  before = reply_to(db, user, id, asked)
  if other is some(sharing) {
    db.contacts.put(key, Private(key.0, sharing))
  } else {
    db.contacts.remove(key)
  }

  after = reply_to(db, user, id, asked)
  proof_only(identical(before, after))
}
