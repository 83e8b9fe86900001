// The controls that change the company, and the one that puts it back.
import time { Date }
import widgets/dialog
import ../rules/company { PersonId }
import ../rules/plans { Plan }
import ../state
import ./warnings { UnreadableWarning }
import ./wording

pub view CoverForm(id: PersonId, day: Date) {
  person = state.company.people[id]
  is_away = person.schedule.is_away(day)
  plan = state.plans_of(id).first_where(it => it.includes(day))

  <div class="cover-form">
    <label>
      <input
        type="checkbox"
        role="switch"
        checked={is_away}
        disabled={plan is not none or (is_away and not state.is_marked_away(id, day))}
        on.change={state.mark_away(id, day, checked)}
      />
      "Away {wording.when(day, state.today)}"
    </label>
    <label class="choice">
      "Stand-in"
      <select value={person.stand_in} on.change={state.choose_stand_in(id, value)}>
        <option value="">"Nobody"</option>
        for other_id, other in state.company.people if other_id != id key other_id {
          <option value="{other_id}">{other.name}</option>
        }
      </select>
    </label>
    if plan is some(planned) { <PlanNote plan={planned}/> }
    if not state.are_changes_unsaved {
      <small class="muted">"Changes are kept in this browser, and nobody else sees them."</small>
    }
  </div>
}

// Says why the switch is locked, and whether the stand-in beside it is passed over.
view PlanNote(plan: Plan) {
  <p class="plan-note">
    "Away by the plan for {wording.range(plan.first, plan.last, state.today)}"
    if wording.named_stand_in(state.company, plan) is some(name) {
      ", which names {name} as the stand-in."
    } else {
      ", with cover as usual."
    }
  </p>
}

pub view ChangesNotice() {
  if state.change_count == 0 and not state.are_changes_unreadable { return }

  count = state.change_count.with_noun("change", "changes")

  <div class="changes" class.unreadable={state.are_changes_unreadable}>
    if state.are_changes_unreadable {
      <UnreadableWarning class="message"/>
    } else {
      <p>"The answers below include {count} of yours."</p>
    }
    <button class="link" on.click={discard()}>"Discard my changes"</button>
  </div>
}

action discard() {
  skip if running

  detail = "Everyone gets their usual days and stand-in back."
  if await dialog.confirm(
    "Discard your changes?",
    detail: detail,
    accept: "Discard",
    is_destructive: true,
  ) {
    state.discard_changes()
  }
}
