// The tree of departments. Each count is the number of people that choosing it would list.
import icons { Icon }
import extra/tree_view { Item }
import ../rules/company { DepartmentId }
import ../rules/listing { Filters, Listing }
import ../rules/words
import ../state

// No department's slug can be this.
const everyone = "*"

// `on.select` gets a department's slug, or "" for the whole company. Other handlers go on the tree.
pub view Departments(listing: Listing, filters: Filters, on.select: Text, ...div) {
  // This only matters on a narrow screen, since a wide one always shows the tree.
  var is_unfolded = false
  live root = item_for(listing, Filters { ..filters, branch: none })

  <aside class.unfolded={@is_unfolded}>
    <h2>"Departments"</h2>
    <button class="fold" aria-expanded={@is_unfolded} on.click={@is_unfolded = not @is_unfolded}>
      "Department: {label_of(filters.branch)}"
      <Icon name={if @is_unfolded { icons.chevron_up } else { icons.chevron_down }}/>
    </button>
    <div class="branches">
      <tree_view.Tree
        items={[@root]}
        label="Departments"
        selected={id_of(filters.branch)}
        selects_branches={true}
        on.select={on.select(if value == everyone { "" } else { value })}
        ...
      >
        view text(row) {
          <span class="branch" class.vacant={row.detail == "0"}>
            <span class="label">{row.label}</span>" "<span class="count">{row.detail}</span>
          </span>
        }
      </tree_view.Tree>
    </div>
  </aside>
}

fn item_for(listing: Listing, filters: Filters) -> Item {
  var children = List<Item>()
  for id, department in state.company.departments {
    if department.parent == filters.branch {
      children.push(item_for(listing, Filters { ..filters, branch: id }))
    }
  }

  Item {
    id: id_of(filters.branch),
    label: label_of(filters.branch),
    detail: "{listing.count(state.company, filters)}",
    children,
    starts_open: true,
  }
}

fn label_of(branch: DepartmentId?) -> Text {
  branch.map(id => state.company.departments[id].name) else "Everyone"
}

fn id_of(branch: DepartmentId?) -> Text {
  if branch is none { everyone } else { words.slug(label_of(branch)) }
}
