// A profile's controls, which mark someone as away or give them another stand-in.
import time { Date }
import ../rules/company { PersonId }
import ../rules/plans { Plan }
import ../saving
import ../state
import ./stand_in_options { StandInOptions }
import ./wording

pub view CoverForm(id: PersonId, day: Date) {
  person = state.company.people[id]
  is_away = person.schedule.is_away(day)
  plan = state.plans_of(id).first_where(it => it.includes(day))

  <div class="cover-form">
    <label>
      <input
        type="checkbox"
        role="switch"
        checked={is_away}
        disabled={plan is not none or (is_away and not state.is_marked_away(id, day))}
        on.change={state.mark_away(id, day, checked)}
      />
      "Away {wording.when(day, state.today)}"
    </label>
    <label class="choice">
      "Stand-in"
      <select value={person.stand_in} on.change={state.choose_stand_in(id, value)}>
        <StandInOptions id={id} blank="Nobody"/>
      </select>
    </label>
    if plan is some(planned) { <PlanNote plan={planned}/> }
    if not saving.is_unsaved {
      <small class="muted">"Changes are kept in this browser, and nobody else sees them."</small>
    }
  </div>
}

// Says why the switch is locked, and whether the stand-in beside it is passed over.
view PlanNote(plan: Plan) {
  <p class="plan-note">
    "Away by the plan for {wording.range(plan.first, plan.last, state.today)}"
    if wording.named_stand_in(state.company, plan) is some(name) {
      ", which names {name} as the stand-in."
    } else {
      ", with cover as usual."
    }
  </p>
}
