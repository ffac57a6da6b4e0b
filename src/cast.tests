// The people and the hearing that most scenes start from.
import email { Email }
import test_tabs { BrowserTab }
import server/scenarios { TestClient }
import ../share/hearing { Details, Profile, Witness }
import ../share/parties { Capacity, Side }
import ./account { joined }
import ./hearings
import ./participants { Participant }
import ./witnesses

pub const details = Details { claimant: "Meridian", respondent: "Halden", reference: "", venue: "" }

// Mei is the secretary, Clara acts for the claimant, and Ravi for the respondent.
pub data Cast { id: Text, mei: TestClient, clara: TestClient, ravi: TestClient }

pub fn empty_hearing() -> Cast {
  mei = joined("mei")
  id = mei.send(Server.hearings.open(details))
  cast = Cast { id, mei, clara: joined("clara"), ravi: joined("ravi") }
  cast.seat("clara", :claimant_team)
  cast.seat("ravi", :respondent_team)
  cast
}

pub fn email_of(name: Str) -> Email { Email.read("{name}@example.com") else panic("not a name") }

pub fn Cast.seat(self, name: Str, capacity: Capacity) {
  @mei.send(Server.participants.add(@id, name, email_of(name), capacity))
}

pub fn Cast.participant(self, name: Str) -> Participant {
  everyone = @mei.send(Server.participants.list(@id))
  everyone.first_where(person => person.name == name) else panic("not a participant")
}

pub fn Cast.open(self, person: TestClient, section: Str) -> BrowserTab {
  person.open_tab("/hearings/{@id}/{section}")
}

pub fn Cast.list(self, name: Str, side: Side) {
  @mei.send(Server.witnesses.add(@id, Profile { name, description: "" }, side))
}

pub fn Cast.witness(self, name: Str) -> Witness {
  listed = @mei.send(Server.witnesses.list(@id))
  listed.first_where(witness => witness.profile.name == name) else panic("not a witness")
}
