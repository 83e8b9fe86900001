// Draws a chain of stand-ins from top to bottom. A circle gets a line back up to where it closes.
import avatar { Avatar }
import time { Date }
import ../rules/company { PersonId }
import ../rules/cover { Chain }
import ../state
import ./profile_link { ProfileLink }
import ./wording

pub view ChainDiagram(chain: Chain, day: Date) {
  circle_start = if chain.ending is :circle(id) { chain.away.find(id) } else { none }
  lead_in = circle_start else chain.away.size

  <div class="chain">
    for id in chain.away[..lead_in] { <Step id={id} day={day}/> }
    match chain.ending {
      :reached(id) => <Step id={id} day={day}/>
      :circle(id) => {
        <div class="chain circle">
          for member in chain.away[lead_in..] { <Step id={member} day={day}/> }
        </div>
        <p class="gap">"No cover: the chain comes back to {state.company.people[id].name}."</p>
      }
      :dead_end => <p class="gap">"No cover: no further stand-in is named."</p>
    }
  </div>
}

view Step(id: PersonId, day: Date) {
  person = state.company.people[id]
  absence = wording.absence(person.schedule, day, state.today)

  <div class="step" class.reached={absence is none}>
    <Avatar name={person.name} aria-hidden="true"/>
    <p>
      <strong><ProfileLink person={person}>{person.name}</ProfileLink></strong>
      " "
      <small>{absence else "At work, on extension {person.extension}"}</small>
    </p>
  </div>
}
