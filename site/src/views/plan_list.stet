// Someone's plans for time away, and the way to the form.
import icons { Icon }
import time { Date }
import ../rules/company { PersonId }
import ../rules/plans { Plan }
import ../state
import ./plan_form { PlanForm }
import ./wording

pub view PlanList(id: PersonId, day: Date) {
  var is_planning = false
  var editing: Plan? = none

  fn open_form(plan: Plan?) {
    @editing = plan
    @is_planning = true
  }

  <section class="plans" tabindex="-1">
    <div class="heading">
      <h3>"Time away"</h3>
      <button aria-haspopup="dialog" on.click={open_form(none)}>
        <Icon name={icons.calendar_plus}/>"Plan time away"
      </button>
    </div>
    saved = state.plans_of(id)
    if saved.is_empty() { <p class="muted">"You haven't added any plans."</p> }
    for plan in saved key plan.first.day_number() {
      <PlanRow plan={plan} on.open={open_form(plan)}/>
    }
  </section>
  if @is_planning {
    <PlanForm id={id} day={day} editing={@editing} on.close={@is_planning = false}/>
  }
}

view PlanRow(plan: Plan, on.open) {
  dates = wording.range(plan.first, plan.last, state.today)
  stand_in = wording.named_stand_in(state.company, plan) else "As usual"

  <div class="plan">
    <p><strong>{dates}</strong>" "<small>"{plan.purpose.label}. Stand-in: {stand_in}"</small></p>
    <button
      class="ghost small"
      aria-label="Edit the plan for {dates}"
      aria-haspopup="dialog"
      on.click={on.open()}
    >
      "Edit"
    </button>
    <button
      class="ghost small"
      aria-label="Remove the plan for {dates}"
      on.click={state.remove_plan(plan)}
    >
      "Remove"
    </button>
  </div>
}
