// How a witness is shown, on whichever screen.
import ../../share/hearing { Witness }

pub view WitnessName(witness: Witness) {
  <div class="witness {witness.side.name}">
    <strong>{witness.profile.name}</strong>
    <small>
      <span class="side-name">{witness.side.label}</span>
      if not witness.profile.description.is_blank() { " · {witness.profile.description}" }
    </small>
  </div>
}
