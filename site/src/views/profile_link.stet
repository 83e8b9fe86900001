import router
import ../rules/company { Person }
import ../rules/words

// Opens a profile as a step that Back undoes. A plain link would scroll the list to its top.
pub view ProfileLink(person: Person, children: view()) {
  <button
    class="plain"
    aria-haspopup="dialog"
    on.click={router.step(router.with_current_query("/?person={words.slug(person.name)}"))}
  >
    children()
  </button>
}
