// The colleagues who could stand in during a plan.
import avatar { Avatar }
import ../rules/company { PersonId }
import ../rules/offers
import ../rules/plans { Plan }
import ../state

pub view WhoToAsk(id: PersonId, plan: Plan, edit chosen: PersonId?) {
  live offered = offers.best(state.company, id, plan)
  length = plan.days().size.with_noun("day", "days")

  <section class="offers">
    <h3>"Who to ask"</h3>
    if @offered.is_empty() {
      <p>"Nobody who shares a department is at work on any of those days."</p>
    }
    for offer in @offered {
      name = state.company.people[offer.id].name
      <button
        type="button"
        class="plain offer"
        aria-pressed={offer.id == @chosen}
        on.click={@chosen = offer.id}
      >
        <Avatar name={name} aria-hidden="true"/>
        <span class="words">
          <strong>{name}</strong>" "
          <small>
            "At work on {offer.days_in} of {length}, leaving {offer.days_uncovered} with no cover"
          </small>
        </span>
      </button>
    }
  </section>
}
