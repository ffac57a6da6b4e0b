// A team's form for saying how much longer it needs with the part-heard witness.
import calls { Seen }
import editing { Draft }
import ../../share/estimate { Estimate }
import ../../share/hearing { Witness }
import ../../share/parties { Side }
import ../../src/estimates
import ./layout { Field, FormButtons, FormDialog }

// `witness` is as they were when the form was opened. `estimated` follows a colleague's saves.
pub view AnswerEditor(id: Text, side: Side, witness: Witness, estimated: Estimate?, on.close) {
  var draft = Draft.of(witness.standing_answer(side, estimated))

  <FormDialog title="How much longer with {witness.shown_name()}?" on.close={on.close()}>
    // Typing isn't put back after a reload, since by then it might count from another time.
    <form
      edits={edit @draft}
      key={witness.id}
      data-never-store=""
      on.submit={
        // allow(unchecked-edit): no refresh changes `witness`, so a second press is refused too
        await Server.estimates.answer(id, side, witness.id, Seen.of(witness.timing), form)
        on.close()
      }
    >
      <p>
        "The {side.name} has used "
        <strong>{witness.used(side).with_noun("minute", "minutes")}</strong>
        " on {witness.shown_name()}."
      </p>
      <fieldset>
        <legend>"Minutes still needed"</legend>
        <div class="field-row">
          <Field label="Fewest" inputmode="numeric" value={edit @draft.fewest} required/>
          <Field label="Most" inputmode="numeric" value={edit @draft.most} required/>
        </div>
      </fieldset>
      <p class="muted">"Enter 0 and 0 if you've finished."</p>
      <FormButtons accept="Save" on.cancel={on.close()}/>
    </form>
  </FormDialog>
}
