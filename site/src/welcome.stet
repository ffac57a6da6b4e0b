// What a visitor sees at any address until they sign in.
import icons { Icon }
import ./sign_in { SignInForm }

pub view Welcome() {
  <main class="welcome">
    <div class="stack">
      <Icon name={icons.scale}/>
      <h1>"When the Witness Is Needed"</h1>
      <p>
        "One hearing timetable, built from both sides' estimates. It gives each witness the earliest and latest time they could be called, and warns you before anyone flies home too soon."
      </p>
      <p class="muted">
        "Already part of a hearing? Use the email address that its secretary or your lawyers have for you."
      </p>
    </div>
    <SignInForm/>
  </main>
}
