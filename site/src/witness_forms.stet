// The secretary's forms for listing a witness, and for correcting their name or putting in a
// substitute.
import editing { Draft }
import ../../share/hearing { Witness }
import ../../share/parties { Side }
import ../../src/witnesses
import ./layout { Field, FormButtons, FormDialog }

pub view NewWitness(id: Text, on.close) {
  <FormDialog title="New witness" on.close={on.close()}>
    <form
      on.submit={
        await Server.witnesses.add(id, form)
        on.close()
      }
    >
      <Field label="Name" name="name" required autocomplete="off"/>
      <Field
        label="Description"
        name="description"
        placeholder="Chief engineer, or expert on delay"
      />
      <label>
        "Called by"
        <select name="side" required>
          <option value="">"Choose a side"</option>
          for side in Side.all { <option value={side.name}>{side.label}</option> }
        </select>
      </label>
      <FormButtons accept="Add" on.cancel={on.close()}/>
    </form>
  </FormDialog>
}

pub view ProfileEditor(id: Text, witness: Witness, on.close) {
  var draft = Draft.of(witness.profile)

  <FormDialog title="Edit a witness" on.close={on.close()}>
    <form
      edits={edit @draft}
      key={witness.id}
      on.submit={
        await Server.witnesses.set_profile(id, witness.id, form)
        on.close()
      }
    >
      <Field label="Name" value={edit @draft.name} required/>
      <Field label="Description" value={edit @draft.description}/>
      if @draft.name.text() != witness.profile.name { <RenamingChoice witness={witness}/> }
      <FormButtons accept="Save" on.cancel={on.close()}/>
    </form>
  </FormDialog>
}

// Neither answer is chosen beforehand, or put back from an earlier visit.
view RenamingChoice(witness: Witness) {
  name = witness.shown_name()

  <fieldset name="renaming" class="renaming">
    <legend>"You've changed the name. Who is this?"</legend>
    <div>
      <label>
        <input type="radio" name="renaming" value="same_person" data-never-store=""/>
        "The same person"
      </label>
      <small>"Their estimates, days, note and email address are all kept."</small>
    </div>
    if witness.has_recorded_time() {
      <small class="muted">"{name} has recorded time, so can't be replaced by a substitute."</small>
    } else {
      <div>
        <label>
          <input type="radio" name="renaming" value="substitute" data-never-store=""/>
          "A substitute"
        </label>
        <small>
          "This takes {name} off the list, with both sides' estimates for them, their days, their note and their email address, so they'll no longer see a window. The substitute takes their place for the {witness.side.name}, and starts with none of those."
        </small>
      </div>
    }
  </fieldset>
}
