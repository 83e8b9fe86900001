import router
import web
import ../rules/company { Person }
import ../rules/words

// A plain link would scroll the list to its top.
pub view ProfileLink(person: Person, children: view()) {
  <button class="plain" aria-haspopup="dialog" on.click={show_profile(words.slug(person.name))}>
    children()
  </button>
}

// Opens a profile, or with none closes it. Each such change is a step in the history, and nothing
// else is, so Back always has something to undo.
pub fn show_profile(slug: Str?) {
  if router.query("person") == slug { return }
  router.step(web.with_query_param(router.with_current_query("/"), "person", slug))
}
