// What the store's rules ask of a hearing's list of witnesses, and why each edit of it passes.
import ../share/hearing { Witness }

pub fn keep_sides(former: [Witness], listed: [Witness]) -> Bool {
  claim result == sides_are_kept(former, listed)

  listed.all(witness => {
    not former.any(it => it.id == witness.id)
      or former.any(it => it.id == witness.id and it.side == witness.side)
  })
}

pub fn have_own_ids(listed: [Witness]) -> Bool {
  claim result == ids_differ(listed)

  listed.all(witness => listed.count(it => it.id == witness.id) <= 1)
}

// ## For the proofs

// These two are opaque, so that a mutation's proof goes by the lemmas below.
pub spec fn sides_are_kept(former: [Witness], listed: [Witness]) -> Bool {
  opaque
  every witness in listed {
    if any it in former { it.id == witness.id } {
      any it in former { it.id == witness.id and it.side == witness.side }
    }
  }
}

pub spec fn ids_differ(listed: [Witness]) -> Bool {
  opaque
  every witness in listed { listed.count(it => it.id == witness.id) <= 1 }
}

// What `hearing_changes.save` asks of a changed list.
pub spec fn may_become(former: [Witness], listed: [Witness]) -> Bool {
  claim if former == listed { result }

  sides_are_kept(former, listed) and if ids_differ(former) { ids_differ(listed) }
}

pub spec fn keeps_ids(former: [Witness], listed: [Witness]) -> Bool {
  every witness in former {
    any it in listed { it.id == witness.id }
  }
}

pub spec fn loses_only(former: [Witness], gone: Witness, listed: [Witness]) -> Bool {
  former.has(gone) and keeps_ids(former.filter(it => it.id != gone.id), listed)
}

pub proof fn may_add(former: [Witness], added: Witness) {
  require every it in former { it.id != added.id }
  claim may_become(former, former + [added]) and keeps_ids(former, former + [added])
}

pub proof fn may_reorder(former: [Witness], listed: [Witness]) {
  require is_permutation(listed, former)
  claim may_become(former, listed) and keeps_ids(former, listed)
}

// For a change to a witness's name, description or recorded time.
pub proof fn may_edit_in_place(former: [Witness], listed: [Witness]) {
  require listed.size == former.size
  require every i in 0..former.size {
    listed[i].id == former[i].id and listed[i].side == former[i].side
  }

  claim may_become(former, listed) and keeps_ids(former, listed)
}

pub proof fn may_replace(former: [Witness], id: Str, added: Witness, listed: [Witness]) {
  require every it in former { it.id != added.id }
  require is_permutation(listed, former.filter(it => it.id != id) + [added])
  claim may_become(former, listed)
}

pub proof fn may_remove(former: [Witness], id: Str) {
  claim may_become(former, former.filter(it => it.id != id))
}

pub proof fn id_finds_one(listed: [Witness]) {
  claim if ids_differ(listed) {
    every j in 0..listed.size {
      every i in 0..j { listed[i].id != listed[j].id }
    }
  }
}
