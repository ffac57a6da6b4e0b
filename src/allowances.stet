// The secretary's change to each side's total time. allowance_limits.stet has what that limits.
part of estimates

export mutation set_allowances(
  user: User,
  edit db: State,
  edit tx: Tx,
  id: Text,
  change: Edit<BySide<Allowance>>,
) -> BySide<Allowance> {
  claim if succeeds {
    every side: Side { db.over_by(id, side) <= (old db).over_by(id, side) }
  }

  secretary = access.secretary(db, user, id)
  saved = secretary.hearing(db)
  allowances = change.over(saved.allowances)
  changed = Hearing { ..saved, allowances }
  for side in Side.all {
    allowance_limits.check_allowance(saved, changed, side, secretary.estimates(db, side))
  }

  shares =
    Side.all.map(side => "the {side.name} {wording.duration(allowances.get(side).in_minutes())}")
  hearing_changes.save(edit db, tx, secretary, changed, "Allowed {shares.join(" and ")}.")
  allowances
}
