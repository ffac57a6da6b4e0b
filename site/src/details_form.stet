// The fields that name a hearing, and the form that changes them.
import editing { Draft }
import ../../share/hearing { Details }
import ../../src/hearings
import ./layout { Field, FormButtons, FormDialog }

pub view DetailsFields(edit details: Draft<Details>) {
  <Field label="Claimant" value={edit @details.claimant} required/>
  <Field label="Respondent" value={edit @details.respondent} required/>
  <Field label="Case number" value={edit @details.reference} placeholder="ARB 123/27"/>
  <Field label="Venue" value={edit @details.venue} placeholder="Maxwell Chambers"/>
}

pub view DetailsEditor(id: Text, saved: Details, on.close) {
  var draft = Draft.of(saved)

  <FormDialog title="Name and venue" on.close={on.close()}>
    <form
      edits={edit @draft}
      key={id}
      on.submit={
        await Server.hearings.set_details(id, form)
        on.close()
      }
    >
      <DetailsFields details={edit @draft}/>
      <FormButtons accept="Save" on.cancel={on.close()}/>
    </form>
  </FormDialog>
}
