// Each line of nicknames.txt has a given name, and then what people of that name are called.

const source: Str = embed "nicknames.txt"
const families = read_families(source)

fn read_families(text: Str) -> List<List<Text>> {
  text.lines().map(line => line.split(' ').list().map(name => Text(name)))
}

// Returns the other names that someone who is called `name` may go by.
pub fn of(name: Str) -> List<Text> {
  families
    .filter(family => family.has(name))
    .flat_map(family => family.filter(other => other != name))
}
