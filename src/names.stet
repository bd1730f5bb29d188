// When a name is blank, and when two are spellings of the same one.
import unicode

internal type Name = Text where not as_seen(it).is_empty(), "can't be blank"

const dot_above: Char = '\u{307}'

// Returns a name without its invisible characters, and with one plain space between its words.
internal fn as_seen(name: Str) -> Text {
  var visible = ""
  for c in name.chars {
    is_invisible = unicode.is_default_ignorable(c) or unicode.category(c) is :format | :control
    if not is_invisible or c.is_space() { visible.push_char(c) }
  }

  unicode.words(visible).join(" ")
}

// Returns the same key for all spellings of a name. Turkish pairs i with İ and ı with I, so all
// four count as one letter.
internal fn spelling_key(name: Str) -> Text {
  folded = unicode.name_key(as_seen(name))
  if folded.is_ascii() { return folded }

  // Decomposed, İ is an i and a dot, with any marks that go below the letter between them.
  var key = "", is_after_i = false
  for c in unicode.nfd(folded).replace("ı", "i").chars {
    if is_after_i and c == dot_above { continue }
    key.push_char(c)
    is_after_i = c == 'i' or (is_after_i and sorts_before_dot(c))
  }

  key
}

// Whether `c` is a mark that can come between a letter and its dot. Decomposing sorts a letter's
// marks by their combining class, which the unicode library has no call for. So it swaps this pair
// just when `c` has a lower class than the dot, as a mark below does. It never moves a letter, or
// another mark above.
fn sorts_before_dot(c: Char) -> Bool { unicode.nfd("{dot_above}{c}") == "{c}{dot_above}" }
