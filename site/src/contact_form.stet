// A team's form for letting one of its witnesses sign in.
import editing { Draft }
import ../../share/hearing { Witness }
import ../../src/contacts { Contact }
import ./layout { Field, FormButtons, FormDialog }

pub view ContactEditor(id: Text, witness: Witness, contact: Contact, on.close) {
  var draft = Draft.of(contact)

  <FormDialog title="Share with {witness.shown_name()}" on.close={on.close()}>
    <form
      edits={edit @draft}
      key={witness.id}
      on.submit={
        await Server.contacts.save(id, witness.id, form)
        on.close()
      }
    >
      <p class="muted">
        "Send them this site's address yourself. When they sign in with the email below, they'll see their own window as it changes, and that it came from your sign-in address, but not the estimates or the other witnesses."
      </p>
      <Field
        label="Their email"
        type="email"
        autocomplete="off"
        value={edit @draft.address}
        hint="Only your team can see this. Clear it to stop sharing."
      />
      <FormButtons accept="Save" on.cancel={on.close()}/>
    </form>
  </FormDialog>
}
