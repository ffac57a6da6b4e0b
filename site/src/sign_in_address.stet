// Says who really did something. It's drawn so that a name or a venue can't be typed to look like
// it.
import icons { Icon }
import ../../share/direction { isolated }

pub view SignInAddress(address: Text?) {
  if address is some(known) {
    <span class="sign-in-address"><Icon name={icons.mail}/>{isolated(known)}</span>

    // An account's address can have a Cyrillic "а", which nobody could tell from a Latin one.
    if known.bytes.any(byte => byte > 127) {
      " "<span class="badge warning">"Has unusual letters"</span>
    }
  } else {
    <em>"not recorded"</em>
  }
}
