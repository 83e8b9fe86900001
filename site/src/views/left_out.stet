// Says which words were left out of a search.
import icons { Icon }
import locale

// The outer element is always there, so that a screen reader announces what appears in it.
pub view LeftOutNotice(keys: [Text]) {
  quoted = Set.of(keys).map(key => "“{key}”")
  subject = if quoted.size == 1 { "that word was" } else { "those words were" }

  <div role="status">
    if not quoted.is_empty() {
      <p class="alert warning left-out">
        <Icon name={icons.search_x}/>
        <span>
          <strong>"Nobody matches {locale.list(quoted, :disjunction)}"</strong>
          ", so {subject} left out."
        </span>
      </p>
    }
  </div>
}
