// Cuts text into words, and gives each a key that ignores case, accents and apostrophes.
import text_search
import unicode

// A word, or what lies between two words, in which case the key is empty.
pub data Piece { text: Text, key: Text }

// Joined together, the pieces are `text` again.
pub fn pieces(text: Str) -> List<Piece> {
  var found = List<Piece>(), rest = text
  while not rest.is_empty() {
    (word, after_word) = unicode.split_prefix_where(rest, is_in_word)
    (gap, after_gap) = unicode.split_prefix_where(after_word, c => not is_in_word(c))
    if not word.is_empty() { found.push(Piece { text: word, key: key_of(word) }) }
    if not gap.is_empty() { found.push(Piece { text: gap, key: "" }) }
    rest = after_gap
  }

  found
}

pub fn keys(text: Str) -> List<Text> { keys_among(pieces(text)) }

fn keys_among(stretch: [Piece]) -> List<Text> {
  stretch.filter(piece => not piece.key.is_empty()).map(piece => piece.key)
}

// Returns each stretch of neighboring words in `text` that spells `joined`, as "de Vries" spells
// "devries". One word may do that by itself.
fn spellings(joined: Str, text: Str) -> List<List<Piece>> {
  all = pieces(text)
  var found = List<List<Piece>>()
  for from, first in all {
    if first.key.is_empty() { continue }
    var rest = joined
    for to in from..all.size {
      rest = rest.strip_prefix(all[to].key) else break
      if rest.is_empty() {
        found.push(all[from..=to])
        break
      }
    }
  }

  found
}

// Returns the keys of the words in `text` that spell `joined`, wherever they do.
pub fn parts_of(joined: Str, text: Str) -> List<Text> {
  spellings(joined, text).flat_map(stretch => keys_among(stretch))
}

// Returns the first stretch of `text` that spells `joined`.
pub fn as_written(joined: Str, text: Str) -> Text? {
  spellings(joined, text).first().map(stretch => stretch.map(piece => piece.text).join(""))
}

// Cutting these short would turn "it's" into IT, and "he's" into the start of "head".
const contractions = keys("he's here's how's it's let's she's that's there's what's where's who's")

// The keys of the parts of a word such as "Wi-Fi". A word with no hyphen has one part.
pub type Compound = List<Text>

// Like `keys`, but "Bill's" is Bill, and words that hyphens join stay together.
pub fn compounds(text: Str) -> List<Compound> {
  var found = List<Compound>(), is_joined = false
  for piece in pieces(text) {
    if piece.key.is_empty() {
      is_joined = is_joined and piece.text.chars.list().all(is_hyphen)
      continue
    }

    if not is_joined { found.push([]) }
    found[found.size - 1].push(piece.owner() else piece.key)
    is_joined = true
  }

  found
}

// Returns the key of the word before a possessive "'s".
fn Piece.owner(self) -> Text? {
  [.., mark, 's' | 'S'] = @text.chars.list() else return none
  if not is_apostrophe(mark) or @key == "s" or contractions.has(@key) { return none }
  Text(try @key.strip_suffix("s"))
}

// Returns a name as it's written in an address, such as "cafe-shop".
pub fn slug(name: Str) -> Text { keys(name).join("-") }

fn is_apostrophe(c: Char) -> Bool { c is '\'' | '’' | '‘' | 'ʻ' | 'ʼ' }

fn is_hyphen(c: Char) -> Bool { c is '-' | '\u{2010}' | '\u{2011}' }

fn is_in_word(c: Char) -> Bool { is_apostrophe(c) or (c != '_' and unicode.is_word_char(c)) }

fn key_of(word: Str) -> Text {
  var letters = ""
  for c in word.chars {
    if not is_apostrophe(c) { letters.push_char(c) }
  }

  text_search.fold(letters)
}
