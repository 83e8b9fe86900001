// Decides whether a typed hyphen is inside a word, or between two.
import ./vocabulary { Vocabulary }
import ./words { Compound }

// "Wi-Fi" is one word if somebody's work has "wifi". Any other hyphen separates words.
pub fn read_hyphens(typed: [Compound], known: Vocabulary) -> List<Text> {
  // Names are read as they're typed, even if together they spell somebody's work.
  spec apart = typed.flat_map(parts => parts)
  claim if every key in apart { known.names.has(key) } { result == apart }

  // So is a sentence in which no hyphen hides a word of somebody's work.
  claim if every parts in typed { not known.work_and_teams.has(parts.join("")) or parts is [_] } {
    result == apart
  }

  // Each word is kept, joined just if that makes it somebody's work and it isn't a name.
  claim every parts in typed {
    if known.work_and_teams.has(parts.join(""))
        and any part in parts { not known.names.has(part) } {
      result.has(parts.join(""))
    } else {
      every part in parts { result.has(part) }
    }
  }

  // No word is made up that would match nobody.
  claim every key in result { apart.has(key) or known.work_and_teams.has(key) }

  typed.flat_map(parts => read_compound(parts, known))
}

fn read_compound(parts: Compound, known: Vocabulary) -> List<Text> {
  joined = parts.join("")
  if known.work_and_teams.has(joined) and not parts.all(part => known.names.has(part)) {
    [joined]
  } else {
    parts
  }
}
