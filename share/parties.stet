// The two sides of an arbitration, and the part that each person plays in a hearing.

pub table Side | label: Str {
  claimant     | "Claimant"
  respondent   | "Respondent"
}

pub data BySide<T> { claimant: T, respondent: T }

pub fn BySide.get(self, side: Side) -> read T {
  match side {
    :claimant => @claimant
    :respondent => @respondent
  }
}

// A person has one of these in each hearing. It has nothing to do with the role of their account.
pub table Capacity | label: Str {
  secretary        | "Tribunal secretary"
  arbitrator       | "Arbitrator"
  claimant_team    | "Claimant's team"
  respondent_team  | "Respondent's team"
}

pub table Capacity.side(self) -> Side? {
  :claimant_team   => :claimant
  :respondent_team => :respondent
  _                => none
}

pub table Side.team(self) -> Capacity {
  :claimant   => :claimant_team
  :respondent => :respondent_team
}
