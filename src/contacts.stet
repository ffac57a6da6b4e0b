// A team can let each of its witnesses sign in, to follow their own window.
import calls { Edit }
import email { Email }
import server/backend { Tx, User }
import server/private_rows { Private }
import ../share/notice { Notice }
import ../share/paging { PageNumber, Paged }
import ../share/parties { Side }
import ./access
import ./record
import ./rows
import ./state { Sharing, State, WitnessKey }

pub data Contact { address: Email? }

export query my_notices(user: User, db: State, page: PageNumber) -> Paged<Notice> {
  claim if succeeds { result.items.size <= paging.page_size }
  claim if succeeds {
    every told in result.items {
      any key: WitnessKey {
        access.is_shared_with(db, user, key)
          and access.is_notice_of(db, key, told)
          and access.is_sent_by(db, key, told.sender)
      }
    }
  }

  keys = paging.page_of(access.witness_keys(db, user), page)
  items = keys.items.filter_map(key => access.notice_for(db, user, key))
  Paged { items, has_more: keys.has_more }
}

// The contacts for the user's own side's witnesses, by witness id.
export query ours(user: User, db: State, id: Text) -> Map<Text, Contact> {
  spec capacity = db.seat_of(user.id, id)?.capacity
  claim if succeeds {
    every witness_id, contact in result {
      any side: Side {
        capacity == side.team()
          and db.lists_for_side((id, side.name, witness_id))
          and contact.address == rows.inside(db.contacts.row((id, side.name, witness_id)))?.address
      }
    }
  }

  viewer = access.viewer(db, user, id)
  called = viewer.hearing(db).witnesses.filter(witness => viewer.acts_for(witness.side))
  Map.of(called, witness => (witness.id, Contact { address: viewer.email_of(db, witness) }))
}

// The other side reads the record, so that doesn't give the address.
export mutation save(
  user: User,
  edit db: State,
  edit tx: Tx,
  id: Text,
  witness_id: Text,
  change: Edit<Contact>,
) -> Contact {
  (team, witness) = access.own_witness(db, user, id, witness_id)
  former = Contact { address: team.email_of(db, witness) }
  entered = change.over(former)
  if entered == former { return entered }

  (key, name) = (state.witness_key(id, witness), team.hearing(db).name_of(witness))
  if entered.address is some(address) {
    db.contacts.put(key, Private(id, Sharing { address, sender_id: tx.user_id }))
    record.add(edit db, tx, team, "Let {name} sign in to see their own window.")
  } else {
    db.contacts.remove(key)
    record.add(edit db, tx, team, "Stopped sharing {name}'s window with them.")
  }

  entered
}
