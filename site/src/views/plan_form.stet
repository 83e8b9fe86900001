// The form for a plan. Nothing changes until it's saved.
import time { Date }
import widgets/dialog
import ../rules/company { PersonId }
import ../rules/plans { Draft, Plan, Purpose, Refusal }
import ../state
import ./change_notices { BelowWarnings }
import ./forecast_panel { ForecastPanel }
import ./stand_in_options { StandInOptions }
import ./who_to_ask { WhoToAsk }
import ./wording

pub view PlanForm(id: PersonId, day: Date, editing: Plan?, on.close) {
  // These are text, since a field that's tied to a date takes a short year for no date at all.
  var first = "{editing?.first else day}"
  var last = "{editing?.last else day}"
  var purpose = editing?.purpose else Purpose.holiday

  // None is "As usual". The form has no Nobody, so a stand-in who has left begins as that too.
  var named_stand_in: PersonId? = if editing is some(plan)
      and plan.arrangement(state.company) is :colleague(other) {
    other
  } else {
    none
  }

  live draft = Draft {
    person: state.slug_of(id),
    first: Date.parse(@first),
    last: Date.parse(@last),
    purpose: @purpose,
    named_stand_in: @named_stand_in.map(it => state.slug_of(it)),
    replaces: editing,
  }

  live verdict = state.judge(@draft)

  fn save() {
    if state.save_plan(@draft) { on.close() } else { Window.focus("refusal") }
  }

  title = "Time away for {state.company.people[id].name}"

  <dialog.Dialog class="plan-form" aria-label={title} on.close={on.close()}>
    <BelowWarnings>
      <form novalidate on.submit={save()}>
        <h2>{title}</h2>
        if editing is some(plan) and not state.plans_of(id).has(plan) {
          <p class="alert warning" role="alert">
            "This plan has been changed or removed in another tab, so saving will add a new one."
          </p>
        }
        <div class="fields">
          <label>"First day" <input type="date" max="9999-12-31" value={edit @first}/></label>
          <label>"Last day" <input type="date" max="9999-12-31" value={edit @last}/></label>
          <label>
            "Reason"
            <select value={edit @purpose}>
              for choice in Purpose.all { <option value={choice.name}>{choice.label}</option> }
            </select>
          </label>
          <label>
            "Stand-in for those days"
            <select value={edit @named_stand_in}>
              <StandInOptions id={id} blank="As usual"/>
            </select>
          </label>
        </div>
        match @verdict {
          :refused(refusal) => <p id="refusal" class="alert danger" role="alert" tabindex="-1">
            {explain(refusal)}
          </p>
          :accepted(plan) => <WhoToAsk id={id} plan={plan} chosen={edit @named_stand_in}/>
        }
        if state.forecast_of(@draft) is some(forecast) {
          <ForecastPanel id={id} forecast={forecast}/>
        }
        <footer>
          <button type="button" on.click={on.close()}>"Cancel"</button>
          <button class="primary">"Save plan"</button>
        </footer>
      </form>
    </BelowWarnings>
  </dialog.Dialog>
}

fn explain(refusal: Refusal) -> Text {
  match refusal {
    :no_first_day => "The plan needs a first day."
    :no_last_day => "The plan needs a last day."
    :short_year => "Give the year in full, with all four digits."
    :backwards => "The last day is before the first."
    :too_long(days) =>
      "A plan can have {plans.max_days} days at most, and this has {days.with_commas()}."
    :clash(other) =>
      "This shares a day with the plan for {wording.range(other.first, other.last, state.today)}."
  }
}
