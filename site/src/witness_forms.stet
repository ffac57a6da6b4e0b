// The secretary's forms for listing a witness, and correcting their name.
import editing { Draft }
import ../../share/hearing { Witness }
import ../../share/parties { Side }
import ../../src/witnesses
import ./layout { Field, FormButtons, FormDialog }

pub view NewWitness(id: Text, on.close) {
  <FormDialog title="New witness" on.close={on.close()}>
    <form
      on.submit={
        await Server.witnesses.add(id, form)
        on.close()
      }
    >
      <Field label="Name" name="name" required autocomplete="off"/>
      <Field
        label="Description"
        name="description"
        placeholder="Chief engineer, or expert on delay"
      />
      <label>
        "Called by"
        <select name="side" required>
          <option value="">"Choose a side"</option>
          for side in Side.all { <option value={side.name}>{side.label}</option> }
        </select>
      </label>
      <FormButtons accept="Add" on.cancel={on.close()}/>
    </form>
  </FormDialog>
}

pub view ProfileEditor(id: Text, witness: Witness, on.close) {
  var draft = Draft.of(witness.profile)

  <FormDialog title="Edit a witness" on.close={on.close()}>
    <form
      edits={edit @draft}
      key={witness.id}
      on.submit={
        await Server.witnesses.set_profile(id, witness.id, form)
        on.close()
      }
    >
      <Field label="Name" value={edit @draft.name} required/>
      <Field label="Description" value={edit @draft.description}/>
      <FormButtons accept="Save" on.cancel={on.close()}/>
    </form>
  </FormDialog>
}
