// These go through the reading of a file, to see each refusal as the manager does.
import ./helpers { example }
import ./input { Invalid, mistake, mistake_in }

// Says what's wrong with the example once two of its groups are renamed.
fn with_groups(first: Str, second: Str) -> Text {
  mistake_in(example.replace("Airfoils", first).replace("Cycling", second))
}

fn expect_one_group(first: Str, second: Str) {
  if first == second { return }
  look_alike = first.replace("\u{200b}", "") == second.replace("\u{200b}", "")
  hint = if look_alike { ", with other spaces or unseen characters" } else { "" }
  expect with_groups(first, second)
    == "reservations[2].group: is spelled \"{first}\" elsewhere{hint}"
}

test "names that can be told apart are two groups" {
  other = each("AeroLab", "A\u{e9}ro Lab", "Aero-Lab", "Aero Lab 2", "Wind\u{a0}Lab", "a\u{200c}b")
  expect with_groups("Aero Lab", other) == "nothing"
}

test "a no-break space doesn't make two groups, and a zero-width space isn't a name" {
  expect with_groups("Aero Lab", "Aero\u{a0}Lab")
    == `reservations[2].group: is spelled "Aero Lab" elsewhere, with other spaces or unseen characters`
  expect mistake("Cycling", "\u{200b}") == "reservations[2].group: can't be blank"
}

test "no character that's shown as a gap, or not at all, makes a name or a second group" {
  var tried = 0
  for code in 0..0x110000 {
    c = Char.of(u32(code)) else continue
    category = unicode.category(c)
    if category is :space_separator or (category is :format and unicode.char_width(c) == 0) {
      tried += 1
      expect with_groups("Aero Lab", "{c}") == "reservations[2].group: can't be blank"
      for name in ["{c}Aero Lab", "Aero {c}Lab", "Aero Lab {c}"] {
        expect with_groups("Aero Lab", name).starts_with(`reservations[2].group: is spelled "Aero`)
      }
    }
  }

  expect tried > 100
}

test "every control character is a space or invisible, anywhere in a name or an id" {
  code = each(0..=0x9f)
  if 0x20 <= code < 0x7f { return }
  c = "\\u{code.hex(4)}"
  expect with_groups("Aero Lab", c) == "reservations[2].group: can't be blank"
  expect mistake("R2", "{c} {c}") == "reservations[1].id: can't be blank"

  is_space = code is 0x09..=0x0d | 0x85
  (same, other) = if is_space { ("Aero Lab", "AeroLab") } else { ("AeroLab", "Aero Lab") }
  expect with_groups(other, "Aero{c}Lab") == "nothing"
  reason = "is spelled \"{same}\" elsewhere, with other spaces or unseen characters"
  for name in ["{c}{same}", "Aero{c}Lab", "{same}{c}", "{same} {c}"] {
    expect with_groups(same, name) == "reservations[2].group: {reason}"
  }
}

test "an accent that's encoded in two ways doesn't make two groups" {
  source = example.replace("Cycling", "V\u{e9}lo").replace("Airfoils", "Ve\u{301}lo")
  expect input.read(source) fails Invalid { path: "reservations[2].group", .. }
}

test "no letter makes a second group by its case or its encoding" {
  var tried = 0
  for code in 0..0x110000 {
    c = Char.of(u32(code)) else continue
    if not (unicode.is_upper(c) or unicode.is_lower(c)) { continue }
    tried += 1
    for cased in [unicode.upper("{c}"), unicode.lower("{c}")] {
      expect_one_group("{c}", unicode.nfc(cased))
      expect_one_group("{c}", unicode.nfd(cased))
    }
  }

  expect tried > 2000
}

// A mark below the letter is encoded before its dot.
test "every kind of i is one letter, in any encoding and with any accent" {
  letters = ["i", "ı", "I", "İ", "I\u{307}", "i\u{307}", "ı\u{307}", "I\u{200b}\u{307}"]
  accents = ["", "\u{301}", "\u{302}", "\u{323}", "\u{328}", "\u{328}\u{301}"]
  accent = each(accents)
  first = "K{each(letters)}{accent}z"
  for letter in letters {
    second = "K{letter}{accent}z"
    for form in [second, unicode.nfc(second), unicode.nfd(second)] { expect_one_group(first, form) }
    for other in accents.filter(mark => mark != accent) {
      expect with_groups(first, "K{letter}{other}z") == "nothing"
    }
  }
}

test "a dot that isn't an i's own still tells names apart" {
  (plain, dotted) = each(("Liza", "Liża"), ("Lí", "Lí\u{307}"))
  expect with_groups(plain, dotted) == "nothing"
}
