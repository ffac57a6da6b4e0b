// What the server saves, and the rules that every change has to follow. Rows are held in memory,
// and each change is synced to a log on disk before the reply is sent.
part rules

import email { Email }
import time
import server/members
import server/private_rows { Private }
import server/saved_state
import server/store
import ../share/estimate { Estimates }
import ../share/hearing { Hearing, Name, Witness }
import ../share/parties { Capacity, Side }
import ../share/singapore
import ../share/stay { Stay }
import ../share/timekeeping
import ../share/timing { Timing }
import ./roles { Role }
import ./witness_lists { have_own_ids, keep_sides }

pub type UserName = Name

// A seat lets the owner of an email address into one hearing. They needn't have an account yet.
pub data Seat { name: Name, capacity: Capacity }

pub data SeatIndexes { address: store.Index<Text> }

pub SeatIndexes is store.Indexes<(Text, Text), Seat> {
  fn add_keys(edit self, key: (Text, Text), _seat: Seat) { @address.add(key.1) }
}

// One line of the record. It keeps a copy of its author's seat, which may later be taken away.
// Entries from the earliest releases have no `author_id`.
pub data Entry { at: Moment, seat: Seat, text: Text, author_id: Text? = none }

// Anyone can join, and the record is kept in memory, so each account has a limit for the day. An
// entry counts for its text, and something for the rows that were saved with it.
const max_daily_bytes = 5_000_000
const bytes_per_change = 1_000

// By author, and the date in Singapore.
pub data EntryIndexes { daily_bytes: store.Index<(Text, time.Date)> }

pub EntryIndexes is store.Indexes<(Text, Int), Private<Entry>> {
  fn add_keys(edit self, _key: (Text, Int), stored: Private<Entry>) {
    Entry { at, text, author_id, .. } = copy stored.read_for_index(@daily_bytes)
    id = author_id else return
    @daily_bytes.add_amount((id, singapore.date(at)), text.size + bytes_per_change)
  }
}

// The hearing, the name of the witness's side, and their id.
pub type WitnessKey = (Text, Text, Text)

pub fn witness_key(hearing_id: Str, witness: Witness) -> WitnessKey {
  (hearing_id, witness.side.name, witness.id)
}

// The address that a window is shared with, and the account that last set it.
pub data Sharing { address: Email, sender_id: Text? }

// Earlier releases saved only the address.
pub Sharing is store.Row {
  version = 2
  fn upgrade(take old: Email) -> Sharing { Sharing { address: old, sender_id: none } }
}

pub data ContactIndexes { address: store.Index<Text> }

pub ContactIndexes is store.Indexes<WitnessKey, Private<Sharing>> {
  fn add_keys(edit self, _key: WitnessKey, stored: Private<Sharing>) {
    address = address_from("{stored.read_for_index(@address).address}")
    @address.add(address)
  }
}

// The owner of each private row is its hearing.
pub type State {
  pub names: store.Table<Text, UserName> = store.Table(),             // by user id
  pub addresses: store.Table<Text, Text> = store.Table(),             // by user id
  pub hearings: store.Table<Text, Private<Hearing>> = store.Table(),  // by id

  // By hearing and address.
  pub seats: store.Table<(Text, Text), Seat, store.InMemory, SeatIndexes> = store.Table(),

  // By hearing and the side's name.
  pub estimates: store.Table<(Text, Text), Private<Estimates>> = store.Table(),

  pub stays: store.Table<WitnessKey, Private<Stay>> = store.Table(),
  pub contacts: store.Table<WitnessKey, Private<Sharing>, store.InMemory, ContactIndexes> =
    store.Table(),

  // By hearing and number, which counts from 1.
  pub record: store.Table<(Text, Int), Private<Entry>, store.InMemory, EntryIndexes> =
    store.Table(),
}

pub State is store.Tables

// An email address as it's saved and compared, since capitals make no difference to an account.
pub fn address_from(email: Str) -> Text { email.lower_ascii() }

pub fn State.seat_of(self, user_id: Str, hearing_id: Str) -> Seat? {
  // The rules and the mutations both call this, so only a claim would notice a slip in it.
  claim if @addresses.row(user_id) is some(address) {
    result == @seats.row((hearing_id, address))
  } else {
    result is none
  }

  @seats.get((hearing_id, try @addresses.get(user_id)))
}

// Rows say who did something by their account's id, which older ones may not have.
pub fn State.sign_in_address(self, user_id: Text?) -> Text? { @addresses.get(try user_id) }

pub const database = saved_state.Database<State>.new()

// Users sign in with an email address that they've shown is theirs. Their session is in a cookie.
pub const store_options: saved_state.Options = saved_state.Options {
  members: members.Options {
    token_transport: :cookie,
    names: :confirmed_emails,
    top_role: Role.admin.rank(),  // so that an admin who leaves can be removed by another
  },
  // Even a save that changes nothing has its reply kept for a day.
  max_idempotency_keys_per_caller: max_daily_bytes / bytes_per_change,
}

pub State is saved_state.Stored {
  keeps_members = true
  keeps_jobs = true
  staff_role = Role.staff.rank()  // The lowest rank for an export that takes `Staff`.

  // This runs after every change, and nothing is saved if a rule is broken. Each `proved require`
  // also shows that no mutation can break that rule. state.tests breaks them all on purpose.
  fn rules(before: State, after: State, edit tx: saved_state.Tx) {
    // A new table won't compile until it's listed here, as a reminder to give it a rule.
    State {
      names,
      addresses,
      hearings: _,
      seats: _,
      estimates: _,
      stays: _,
      contacts: _,
      record: _,
    } = after

    only_own_name = names.all_changes(before.names, (member_id, _, _) => member_id == tx.user_id)
    tx.guard_rule(
      "only staff can set someone else's name",
      only_own_name or tx.role >= Role.staff.rank(),
    )

    // What someone did earlier is shown with the address that their account has now.
    is_fixed = addresses.all_changes(before.addresses, (_, former, address) => {
      former is none or address is none or address == former
    })

    tx.guard_rule("an account's address never changes", is_fixed)

    is_own_address = addresses.all_changes(before.addresses, (member_id, _, address) => {
      address == tx.members.get(member_id).map(member => address_from(member.name))
    })

    tx.guard_rule("a person's address is the one that they sign in with", is_own_address)

    user_id = copy tx.user_id
    kept_hearings = tx.keeps_rule(
      "only its secretary can change a hearing",
      only_secretary_runs(before, after, user_id),
    )
    proved require kept_hearings

    kept_seats = tx.keeps_rule(
      "only its secretary says who is in a hearing",
      only_secretary_seats(before, after, user_id),
    )
    proved require kept_seats

    kept_estimates = tx.keeps_rule(
      "only a side can change its estimates",
      only_own_estimates(before, after, user_id),
    )
    proved require kept_estimates

    kept_witnesses = tx.keeps_rule(
      "only a witness's own side can give their days or their address",
      only_own_witnesses(before, after, user_id),
    )
    proved require kept_witnesses

    kept_senders = tx.keeps_rule(
      "a window is shared in its true sender's name",
      senders_are_genuine(before, after, user_id),
    )
    proved require kept_senders

    kept_sides =
      tx.keeps_rule("a listed witness keeps their side", witnesses_keep_sides(before, after))
    proved require kept_sides

    kept_cleared = tx.keeps_rule(
      "a witness who is taken off the list leaves no days or address",
      witnesses_take_their_rows(before, after),
    )
    proved require kept_cleared

    tx.guard_rule(
      "a witness joins the list with no estimates, days or address",
      newcomers_have_nothing(before, after),
    )

    kept_recorded =
      tx.keeps_rule("every change to a hearing is recorded", is_recorded(before, after))
    proved require kept_recorded

    kept_record =
      tx.keeps_rule("nobody can alter a hearing's record", record_only_grows(before, after))
    proved require kept_record

    kept_deletion =
      tx.keeps_rule("a deleted hearing leaves no rows", leaves_nothing_behind(before, after))
    proved require kept_deletion

    kept_genuine = tx.keeps_rule(
      "a new entry comes last, with its true author and time",
      entries_are_genuine(before, after, user_id, tx.now),
    )
    proved require kept_genuine

    kept_places = tx.keeps_rule(
      "a witness with recorded time keeps their place",
      heard_keep_places(before, after),
    )
    proved require kept_places

    tx.guard_rule(
      "a released witness's estimates don't change",
      released_keep_estimates(before, after),
    )
    tx.guard_rule("only recorded time puts a side further over", only_time_puts_over(before, after))

    used = after.record.sum_by(it => it.daily_bytes, (user_id, singapore.date(tx.now)))
    tx.guard_rule(
      "an account keeps to its daily limit",
      used <= max_daily_bytes,
      message: "You've made too many changes today. Try again after midnight in Singapore.",
    )
  }

  // This is also tested on the rows that a new release starts with.
  fn invariants(before: State, after: State, edit checks: saved_state.Checks) {
    kept_within = checks.keeps_rule(
      "a side's longest estimates fit its allowance",
      estimates_fit(before, after),
    )
    proved require kept_within

    kept_times = checks.keeps_rule("recorded times fit the sittings", timings_fit(before, after))
    proved require kept_times

    kept_secretary =
      checks.keeps_rule("a hearing always has a secretary", keeps_a_secretary(before, after))
    proved require kept_secretary

    kept_ids = checks.keeps_rule("no witness's id is listed twice", ids_are_unique(before, after))
    proved require kept_ids

    kept_listed = checks.keeps_rule(
      "days and addresses are only saved for a listed witness, under their own side",
      rows_have_witnesses(before, after),
    )
    proved require kept_listed
  }
}
