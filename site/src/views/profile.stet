// A drawer with everything about one person.
import avatar { Avatar }
import icons { Icon }
import time { Date }
import widgets/dialog
import ../rules/company { Person, PersonId }
import ../rules/cover
import ../state
import ./calendar { Calendar }
import ./chain { ChainDiagram }
import ./change_notices { BelowWarnings }
import ./contact { IfUrgent }
import ./cover_form { CoverForm }
import ./plan_list { PlanList }
import ./profile_link { ProfileLink }
import ./wording

pub view Profile(id: PersonId, day: Date, on.select_day: Date, on.close) {
  person = state.company.people[id]

  <dialog.Sheet side={:right} class="profile" aria-label={person.name} on.close={on.close()}>
    <BelowWarnings>
      <header class="water">
        <Avatar name={person.name} class="face" aria-hidden="true"/>
        <hgroup>
          <h2 key={id} tabindex="-1" autofocus>{person.name}</h2>
          <p>{wording.position(state.company, id)}</p>
        </hgroup>
        <button class="ghost icon close" aria-label="Close" on.click={on.close()}>
          <Icon name={icons.x}/>
        </button>
      </header>
      <div class="body">
        // The controls come before the chain, so they stay under the pointer as its length changes.
        <Calendar id={id} chosen={day} on.select={on.select_day(value)}/>
        <CoverForm key={id} id={id} day={day}/>
        <section>
          <h3>"Who to call {wording.when(day, state.today)}"</h3>
          <ChainDiagram chain={cover.follow(state.company, id, day)} day={day}/>
          <IfUrgent id={id} day={day} class="under-chain"/>
          <CoveringFor others={cover.covered_by(state.company, id, day)}/>
        </section>
        <PlanList key={id} id={id} day={day}/>
        <Details person={person}/>
      </div>
    </BelowWarnings>
  </dialog.Sheet>
}

view Details(person: Person) {
  <dl>
    <dt>"Ask about"</dt>
    <dd>{person.duties.join(", ")}</dd>
    <dt>"Works in"</dt>
    for team in person.teams { <dd>{wording.team_path(state.company, team)}</dd> }
    <dt>"Extension"</dt>
    <dd>{person.extension}</dd>
    <dt>"Email"</dt>
    <dd><a href="mailto:{person.email}">{person.email}</a></dd>
  </dl>
}

view CoveringFor(others: [PersonId]) {
  if others.is_empty() { return }
  <p class="covering">
    "Also covering for "
    for i, id in others key id {
      person = state.company.people[id]
      if i > 0 { ", " }
      <ProfileLink person={person}>{person.name}</ProfileLink>
    }
  </p>
}
