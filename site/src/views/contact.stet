// The box beside a person, which says who to call.
import avatar { Avatar }
import icons { Icon }
import time { Date }
import ../rules/company { Person, PersonId }
import ../rules/cover { Chain }
import ../rules/urgent
import ../state
import ./profile_link { ProfileLink }
import ./wording

pub view WhoToCall(chain: Chain, day: Date) {
  when = wording.when(day, state.today)

  <div class="contact {chain.status().name}">
    match chain.ending {
      :reached(id) if chain.away.is_empty() => {
        <p class="verdict"><Icon name={icons.circle_check}/>"At work {when}"</p>
        <Reach person={state.company.people[id]}/>
      }
      :reached(id) => {
        <p class="verdict"><Icon name={icons.corner_down_right}/>"Covering {when}"</p>
        <StandIn person={state.company.people[id]}/>
        <Reach person={state.company.people[id]}/>
        if chain.away.size > 1 {
          <p class="route">"Passed on by {names(chain.away[1..], ", then ")} (also away)."</p>
        }
      }
      :circle(id) => <NoCover
        id={chain.away[0]}
        day={day}
        icon={icons.refresh_cw}
        why="The stand-ins go in a circle: {names(chain.away + [id], " → ")}."
      />
      :dead_end => <NoCover
        id={chain.away[0]}
        day={day}
        icon={icons.circle_slash}
        why="The stand-ins run out: {names(chain.away, " → ")} → nobody."
      />
    }
  </div>
}

view NoCover(id: PersonId, day: Date, icon: icons.Drawing, why: Str) {
  <p class="verdict"><Icon name={icon}/>"No cover {wording.when(day, state.today)}"</p>
  <p class="route">{why}</p>
  <NextContact start={id} day={day}/>
  <IfUrgent id={id} day={day}/>
}

view StandIn(person: Person) {
  <div class="stand-in">
    <Avatar name={person.name} aria-hidden="true"/>
    <p>
      <strong><ProfileLink person={person}>{person.name}</ProfileLink></strong>" "
      <small>{person.title}</small>
    </p>
  </div>
}

view Reach(person: Person) {
  <p class="reach">
    <span><Icon name={icons.phone}/>"Ext. {person.extension}"</span>
    <a href="mailto:{person.email}" aria-label="Email {person.name}">
      <Icon name={icons.mail}/>"Email"
    </a>
  </p>
}

view NextContact(start: PersonId, day: Date) {
  (id, next) = cover.next_contact(state.company, start, day) else return

  <p class="next-contact">
    "Try {state.company.people[id].name} {wording.when(next, state.today)}."
  </p>
}

// The profile draws this too, so that it names the same person as the box.
pub view IfUrgent(id: PersonId, day: Date, ...div) {
  referral = urgent.refer(state.company, id, day) else return

  // "No cover" says it all, if that's about the head.
  if referral.head == id { return }

  head = state.company.people[referral.head]
  department = state.company.departments[referral.department].name

  <div class="urgent" ...>
    if referral.contact is some(contact) {
      person = state.company.people[contact]
      <p>
        "If it can't wait, call "
        <strong><ProfileLink person={person}>{person.name}</ProfileLink></strong>
        if contact == referral.head {
          ", who heads {department}."
        } else {
          ", who is covering for {head.name}, the head of {department}."
        }
      </p>
      <Reach person={person}/>
    } else {
      <p>"The head of {department} is away too, and has no cover."</p>
    }
  </div>
}

fn names(ids: [PersonId], separator: Str) -> Text {
  ids.map(id => state.company.people[id].name).join(separator)
}
