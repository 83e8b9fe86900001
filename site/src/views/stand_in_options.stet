import ../rules/company { PersonId }
import ../state

// The options of a select for the stand-in of `id`: none, by the name of `blank`, or anybody else.
pub view StandInOptions(id: PersonId, blank: Str) {
  <option value="">{blank}</option>
  for other_id, other in state.company.people if other_id != id key other_id {
    <option value="{other_id}">{other.name}</option>
  }
}
