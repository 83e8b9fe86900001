// The list of matches, under a heading for each tier.
import avatar { Avatar }
import icons { Icon }
import time { Date }
import ../rules/listing { Row }
import ../rules/search { Match }
import ../rules/words
import ../state
import ./contact { WhoToCall }
import ./profile_link { ProfileLink }
import ./wording

pub view Results(rows: [Row], day: Date) {
  for section in listing.sections(rows) {
    <section class="tier">
      <h2>
        if section.rows[0].found.hits.is_empty() { "From A to Z" } else { {section.tier.label} }
      </h2>
      <ul>
        for row in section.rows key row.found.id {
          <li class="result">
            <Summary found={row.found} day={day}/>
            <WhoToCall chain={row.chain} day={day}/>
          </li>
        }
      </ul>
    </section>
  }
}

view Summary(found: Match, day: Date) {
  person = state.company.people[found.id]
  position = wording.position(state.company, found.id)
  absence = wording.absence(person.schedule, day, state.today)
  keys = found.hits.map(hit => hit.found)
  name_keys = keys.flat_map(key => words.parts_of(key, person.name))

  <div class="summary">
    <Avatar name={person.name} class="face" aria-hidden="true"/>
    <div class="facts">
      <div class="headline">
        <h3>
          <ProfileLink person={person}><Marked text={person.name} keys={name_keys}/></ProfileLink>
        </h3>
        if absence is some(note) { <span class="badge warning absence">{note}</span> }
      </div>
      <p><Marked text="{position}: {person.duties.join(", ")}" keys={keys}/></p>
      <p class="teams">
        for team in person.teams {
          <span><Marked text={wording.team_path(state.company, team)} keys={keys}/></span>
        }
      </p>
      for i, reason in found.hits.filter_map(hit => wording.explain(hit, person)) key i {
        <p class="why"><Icon name={icons.lightbulb}/>{reason}</p>
      }
    </div>
  </div>
}

// Draws `text`, and highlights the words that have these keys.
view Marked(text: Str, keys: [Text]) {
  for i, piece in words.pieces(text) key i {
    if keys.has(piece.key) { <mark>{piece.text}</mark> } else { {piece.text} }
  }
}
