// What each of the rules in state.stet tests. Each looks only at the rows that a change has
// touched.
part of state

// ## Reading a private row

// Every rule opens a row with this, as the hearing that's named in its key. It's none if there's no
// row, or if the row belongs to another hearing. The next two take such a row as empty, and leave
// it to `timings_fit` and `estimates_fit` to refuse.
fn inside<T>(hearing_id: Str, row: Private<T>?) -> read T? {
  from row

  stored = try row
  stored.read(private_rows.read_as(hearing_id))
}

fn witnesses_in(hearing_id: Str, row: Private<Hearing>?) -> List<Witness> {
  inside(hearing_id, row)?.witnesses else []
}

fn estimates_in(hearing_id: Str, row: Private<Estimates>?) -> Estimates {
  inside(hearing_id, row) else Estimates()
}

pub spec fn State.witnesses_of(self, hearing_id: Str) -> List<Witness> {
  witnesses_in(hearing_id, @hearings.row(hearing_id))
}

// ## Who may change what

fn only_secretary_runs(before: State, after: State, user_id: Str) -> Bool {
  after.hearings.all_changes(before.hearings, (id, _, _) => before.may_run(user_id, id))
}

// Anyone may open a new hearing, and from then on it's run by its secretaries.
fn State.may_run(self, user_id: Str, hearing_id: Str) -> Bool {
  not @hearings.has(hearing_id) or @seat_of(user_id, hearing_id)?.capacity == :secretary
}

fn only_secretary_seats(before: State, after: State, user_id: Str) -> Bool {
  after.seats.all_changes(before.seats, ((id, address), _, seat) => {
    is_leaving = seat is none and before.addresses.get(user_id) == address
    is_opening = not before.hearings.has(id) and after.hearings.has(id)
    is_leaving or is_opening or before.seat_of(user_id, id)?.capacity == :secretary
  })
}

// A hearing could be opened without a secretary, or could lose its last one.
fn keeps_a_secretary(before: State, after: State) -> Bool {
  opens_with_one = after.hearings.all_changes(before.hearings, (id, old_row, row) => {
    old_row is not none or row is none or after.has_secretary(id)
  })

  one_is_left = after.seats.all_changes(before.seats, ((id, _), old_seat, _) => {
    old_seat?.capacity != :secretary or not after.hearings.has(id) or after.has_secretary(id)
  })

  opens_with_one and one_is_left
}

pub fn State.has_secretary(self, hearing_id: Str) -> Bool {
  claim result == any seated: Text { @seats.row((hearing_id, seated))?.capacity == :secretary }

  for (_, address) in @seats.all().under(hearing_id).keys() {
    if @seats.get((hearing_id, address))?.capacity == :secretary { return true }
  }

  false
}

fn only_own_estimates(before: State, after: State, user_id: Str) -> Bool {
  after.estimates.all_changes(before.estimates, ((id, side_name), _, row) => {
    before.acts_for(user_id, id, side_name) or (row is none and not after.hearings.has(id))
  })
}

fn only_own_witnesses(before: State, after: State, user_id: Str) -> Bool {
  own_stays = after.stays.all_changes(before.stays, (key, _, row) => {
    before.acts_for(user_id, key.0, key.1) or (row is none and not after.lists(key))
  })

  own_contacts = after.contacts.all_changes(before.contacts, (key, _, row) => {
    before.acts_for(user_id, key.0, key.1) or (row is none and not after.lists(key))
  })

  own_stays and own_contacts
}

fn senders_are_genuine(before: State, after: State, user_id: Str) -> Bool {
  after.contacts.all_changes(before.contacts, (key, _, row) => {
    row is none or (inside(key.0, row) is some(sharing) and sharing.sender_id == user_id)
  })
}

// The mutations go by `Capacity.side`. This doesn't, so that one slip can't get past both.
fn State.acts_for(self, user_id: Str, hearing_id: Str, side_name: Str) -> Bool {
  match @seat_of(user_id, hearing_id)?.capacity {
    some(:claimant_team) => side_name == "claimant"
    some(:respondent_team) => side_name == "respondent"
    else => false
  }
}

// ## Whose days and address a row holds

// `only_own_witnesses` goes by the side in a row's key. Four rules make that the witness's own:
// `rows_have_witnesses`, `witnesses_keep_sides`, `ids_are_unique` and `witnesses_take_their_rows`.

fn rows_have_witnesses(before: State, after: State) -> Bool {
  after.stays.all_changes(before.stays, (key, _, row) => row is none or after.lists_for_side(key))
    and after.contacts.all_changes(before.contacts, (key, _, row) => {
      row is none or after.lists_for_side(key)
    })
}

pub fn State.lists_for_side(self, key: WitnessKey) -> Bool {
  (hearing_id, side_name, witness_id) = key
  witnesses_in(hearing_id, @hearings.get(hearing_id))
    .any(it => it.id == witness_id and it.side.name == side_name)
}

// This ignores the side, so that only leaving the list lets anyone else remove a witness's rows.
fn State.lists(self, key: WitnessKey) -> Bool {
  (hearing_id, _, witness_id) = key
  inside(hearing_id, @hearings.get(hearing_id)) is some(listed)
    and listed.witnesses.any(it => it.id == witness_id)
}

fn witnesses_keep_sides(before: State, after: State) -> Bool {
  after.hearings.all_changes(before.hearings, (id, old_row, row) => {
    keep_sides(witnesses_in(id, old_row), witnesses_in(id, row))
  })
}

// A release starts with no old rows, so it refuses any hearing that already lists an id twice.
fn ids_are_unique(before: State, after: State) -> Bool {
  after.hearings.all_changes(before.hearings, (id, old_row, row) => {
    have_own_ids(witnesses_in(id, row)) or not have_own_ids(witnesses_in(id, old_row))
  })
}

fn witnesses_take_their_rows(before: State, after: State) -> Bool {
  after.hearings.all_changes(before.hearings, (id, old_row, row) => {
    (former, listed) = (witnesses_in(id, old_row), witnesses_in(id, row))
    row is none or after.has_cleared(id, former, listed)
  })
}

// Whether those who have left a list have no days or address. A list that had an id twice is let
// off: `ids_are_unique` sees to it that there's none, but a proof starts from any rows.
pub fn State.has_cleared(self, hearing_id: Str, former: [Witness], listed: [Witness]) -> Bool {
  former.all(witness => {
    listed.any(it => it.id == witness.id) or not @has_rows_for(hearing_id, witness)
  }) or not have_own_ids(former)
}

fn State.has_rows_for(self, hearing_id: Str, witness: Witness) -> Bool {
  key: WitnessKey = (hearing_id, witness.side.name, witness.id)
  @stays.has(key) or @contacts.has(key)
}

// A side's row can still have an estimate for someone who has left the list, under their id.
fn newcomers_have_nothing(before: State, after: State) -> Bool {
  after.hearings.all_changes(before.hearings, (id, old_row, row) => {
    former = witnesses_in(id, old_row)
    witnesses_in(id, row).all(witness => {
      former.any(it => it.id == witness.id)
        or not (after.has_rows_for(id, witness) or after.has_estimate_for(id, witness))
    })
  })
}

fn State.has_estimate_for(self, hearing_id: Str, witness: Witness) -> Bool {
  Side.all.any(side => {
    inside(hearing_id, @estimates.get((hearing_id, side.name))) is some(entered)
      and entered.has(witness.id)
  })
}

// ## Allowances

// A side could go over by raising an estimate, or the secretary could put it over by a cut.
fn estimates_fit(before: State, after: State) -> Bool {
  cuts_fit = after.hearings.all_changes(before.hearings, (id, _, _) => {
    after.is_within_allowance(id, :claimant) and after.is_within_allowance(id, :respondent)
  })

  raises_fit = after.estimates.all_changes(before.estimates, ((id, side_name), _, row) => {
    row is none or (Side.from_name(side_name) is some(side) and after.is_within_allowance(id, side))
  })

  cuts_fit and raises_fit
}

pub fn State.is_within_allowance(self, hearing_id: Str, side: Side) -> Bool {
  (hearing_row, estimates_row) =
    (@hearings.get(hearing_id), @estimates.get((hearing_id, side.name)))
  if hearing_row is none or estimates_row is none { return true }
  inside(hearing_id, hearing_row) is some(listed)
    and inside(hearing_id, estimates_row) is some(entered)
    and listed.allows(side, entered)
}

fn only_time_puts_over(before: State, after: State) -> Bool {
  hearings_pass = after.hearings.all_changes(before.hearings, (id, old_row, row) => {
    timings_in(id, row) != timings_in(id, old_row)
      or Side.all.all(side => after.over_by(id, side) <= before.over_by(id, side))
  })

  hearings_pass and after.estimates.all_changes(before.estimates, ((id, _), _, _) => {
    Side.all.all(side => after.over_by(id, side) <= before.over_by(id, side))
  })
}

fn timings_in(id: Str, row: Private<Hearing>?) -> List<Timing> {
  witnesses_in(id, row).filter_map(it => it.timing)
}

pub fn State.over_by(self, hearing_id: Str, side: Side) -> Int {
  listed = inside(hearing_id, @hearings.get(hearing_id)) else return 0
  listed.over_by(side, estimates_in(hearing_id, @estimates.get((hearing_id, side.name))))
}

// ## Recorded time

fn timings_fit(before: State, after: State) -> Bool {
  after.hearings.all_changes(before.hearings, (id, _, _) => after.has_sound_times(id))
}

pub fn State.has_sound_times(self, hearing_id: Str) -> Bool {
  row = @hearings.get(hearing_id)
  row is none or (inside(hearing_id, row) is some(listed) and timekeeping.objection(listed) is none)
}

fn heard_keep_places(before: State, after: State) -> Bool {
  after.hearings.all_changes(before.hearings, (id, old_row, row) => {
    row is none or timekeeping.displaced(witnesses_in(id, old_row), witnesses_in(id, row)) is none
  })
}

fn released_keep_estimates(before: State, after: State) -> Bool {
  after.estimates.all_changes(before.estimates, ((id, _), old_row, row) => {
    (former, entered) = (estimates_in(id, old_row), estimates_in(id, row))
    witnesses_in(id, after.hearings.get(id))
      .all(it => not it.is_released() or entered.get(it.id) == former.get(it.id))
  })
}

// ## The record, and deleting a hearing

fn is_recorded(before: State, after: State) -> Bool {
  State { hearings, seats, estimates, stays, contacts, .. } = after
  hearings.all_changes(before.hearings, (id, _, _) => after.has_recorded(before, id))
    and seats.all_changes(before.seats, (key, _, _) => after.has_recorded(before, key.0))
    and estimates.all_changes(before.estimates, (key, _, _) => after.has_recorded(before, key.0))
    and stays.all_changes(before.stays, (key, _, _) => after.has_recorded(before, key.0))
    and contacts.all_changes(before.contacts, (key, _, _) => after.has_recorded(before, key.0))
}

// A hearing that has been deleted has no record left to add to.
fn State.has_recorded(self, before: State, hearing_id: Str) -> Bool {
  not @hearings.has(hearing_id)
    or @record.count_under(hearing_id) > before.record.count_under(hearing_id)
}

fn record_only_grows(before: State, after: State) -> Bool {
  after.record.all_changes(before.record, ((id, _), old_entry, _) => {
    old_entry is none or not after.hearings.has(id)
  })
}

// Otherwise the record could be changed in effect, by an entry that's slipped in among the older
// ones, backdated, or put in someone else's name. Whoever opens a hearing only has a seat
// afterward.
fn entries_are_genuine(before: State, after: State, user_id: Str, now: Moment) -> Bool {
  after.record.all_changes(before.record, ((id, number), _, row) => {
    if row is none { return true }
    entry = inside(id, row) else return false
    has_own_seat =
      before.seat_of(user_id, id) == entry.seat or after.seat_of(user_id, id) == entry.seat
    has_own_seat
      and entry.author_id == user_id
      and entry.at == now
      and before.record.count_under(id) < number <= after.record.count_under(id)
  })
}

fn leaves_nothing_behind(before: State, after: State) -> Bool {
  State { hearings, seats, estimates, stays, contacts, record, .. } = after
  hearings.all_changes(before.hearings, (id, _, row) => {
    row is not none
      or (seats.count_under(id) == 0
        and estimates.count_under(id) == 0
        and stays.count_under(id) == 0
        and contacts.count_under(id) == 0
        and record.count_under(id) == 0)
  })
}
