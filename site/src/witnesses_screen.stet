// The witnesses, in the order that they'll be called. The secretary drags them into place.
import calls
import icons { Icon }
import extra/sortable { Sortable }
import widgets/dialog
import ../../share/hearing { Witness }
import ../../share/plan { Plan }
import ../../share/timetable { Appearance }
import ../../src/hearings
import ../../src/plans
import ../../src/witnesses
import ./hearing_header { HearingHeader }
import ./layout { Shell }
import ./witness_forms { NewWitness, ProfileEditor }
import ./witness_parts { NumberedWitness, StayText, WindowAndStatus }

view WitnessesScreen(id: Text) at "/hearings/{id}/witnesses" in Shell {
  live summary = await Server.hearings.summary(id)
  live saved = await Server.plans.get(id)
  live is_secretary = @summary.capacity == :secretary
  var is_adding = false

  <HearingHeader summary={@summary} current={:witnesses}/>
  <header>
    <hgroup>
      <h2>"Witness order"</h2>
      <p>
        if @is_secretary {
          "Drag a witness by the handle, and every window follows."
          if @saved.hearing.has_recorded_time() { " Those with recorded time stay where they are." }
        } else {
          "The tribunal's secretary sets this order."
        }
      </p>
    </hgroup>
    if @is_secretary {
      <button class="primary" on.click={@is_adding = true}>
        <Icon name={icons.plus}/>"Add a witness"
      </button>
    }
  </header>
  if @saved.hearing.witnesses.is_empty() {
    <p class="empty">"The secretary hasn't listed any witnesses yet."</p>
  } else if @is_secretary {
    <MovableOrder id={id} saved={@saved}/>
  } else {
    <ol class="list">
      for appearance in timetable.appearances(@saved) {
        <li><OrderRow appearance={appearance}/></li>
      }
    </ol>
  }
  if @is_adding { <NewWitness id={id} on.close={@is_adding = false}/> }
}

view MovableOrder(id: Text, saved: Plan) {
  // A move shows at once, and goes back if the server refuses it.
  live shown = {
    var moved = saved
    for call in Server.witnesses.move.pending {
      moved = moved.with_move(call.args.witness_id, call.args.before_id)
    }

    timetable.appearances(moved)
  }

  if saved.hearing.has_recorded_time() {
    <ol class="list heard-order" aria-label="Witnesses with recorded time">
      for appearance in @shown if appearance.witness.has_recorded_time() key appearance.witness.id {
        <li>
          <OrderRow appearance={appearance}>
            <WitnessButtons id={id} witness={appearance.witness}/>
          </OrderRow>
        </li>
      }
    </ol>
  }
  <Sortable
    items={@shown.filter(it => not it.witness.has_recorded_time())}
    id={appearance => appearance.witness.id}
    name={appearance => appearance.witness.shown_name()}
    label="Witness order"
    by_handle_only={true}
    on.move={Server.witnesses.move(id, value.id, value.before)}
  >
    view row(appearance) {
      <OrderRow appearance={appearance}>
        <WitnessButtons id={id} witness={appearance.witness}/>
      </OrderRow>
    }
  </Sortable>
}

view OrderRow(appearance: Appearance, children: view()) {
  <NumberedWitness number={appearance.number} witness={appearance.witness}>
    <StayText stay={appearance.stay}/>
    <WindowAndStatus appearance={appearance}/>
    children()
  </NumberedWitness>
}

view WitnessButtons(id: Text, witness: Witness) {
  live decision = calls.deciding_on(witness)
  live name = witness.shown_name()
  var is_editing = false

  <div class="row-buttons">
    <button class="ghost small" aria-label="Edit {@name}" on.click={@is_editing = true}>
      "Edit"
    </button>
    <button
      class="ghost small"
      aria-label="Remove {@name}"
      disabled={witness.has_recorded_time()}
      on.click={
        detail = "If you list them again, both sides will have to enter their estimates afresh."
        if await dialog.confirm(
          "Take {@name} off the list?",
          detail,
          accept: "Remove",
          is_destructive: true,
        ) {
          await Server.witnesses.remove(id, @decision.seen)
        }
      }
    >
      "Remove"
    </button>
  </div>
  if @is_editing {
    <ProfileEditor id={id} witness={witness} on.close={@is_editing = false}/>
  }
}
