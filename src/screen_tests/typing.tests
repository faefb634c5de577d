// Which keys spell a word, and which characters count as which letter.
import unicode
import ../layout { alphabet }
import ../sample_games { app_with, lava_in, seeded }
import ./player { has_line, press, screen_after, shown_heat, with_one_cube }

test "capitals, spaces and corrections are all fine" {
  keys = each("Passion fruit\r", "passion-fruitx\x7f\r", "fig\x15passionfruit\r")
  expect screen_after(keys).contains("PASSIONFRUIT made it across.")
}

test "a character that doesn't count as a letter from A to Z is ignored" {
  // The ASCII ones are on either side of the letters. The low byte of š is an a, and the last is
  // the Kelvin sign, whose lower case is a k.
  char = each("@", "[", "`", "\{", "7", "'", "ß", "š", "ж", "🔥", "\u{212a}")
  expect screen_after("fi{char}g") == screen_after("fig")
  expect screen_after("fog\r{char}") == screen_after("fog\r")
}

test "Alt, Ctrl and the arrows don't type letters" {
  expect screen_after("fi" + each("\x1bg", "\x07", "\x1b[A", "\x1bOP")) == screen_after("fi")
}

test "a paste is ignored on every screen, even if it has keys that would act there" {
  var app = app_with("fig kiwi")
  pasted = each("fig", "g\r", "\r", "\t", " ", "\x7f")
  for keys in ["", "fi", "g", "\x1b", "\r"] {
    before = press(edit app, keys)
    expect press(edit app, "\x1b[200~{pasted}\x1b[201~") == before
  }

  expect app.phase is :over
}

test "Enter with no word does nothing" { expect screen_after("\r") == screen_after("") }

test "Esc and a quick Enter or Tab neither plays the word nor forfeits its point" {
  expect screen_after("fig\x1b" + each("\r", "\t")) == screen_after("fig")
}

test "a word that's spelled with an accent is played, and heats the plain letter's key" {
  var app = seeded(6)
  before = press(edit app, "jalapeño")
  expect before.contains("Name a fruit or a vegetable") and before.contains(" JALAPENO")
  after = press(edit app, "\r")
  expect after.contains("Score 1") and shown_heat(after, 'n') == 24 and shown_heat(after, 'a') == 40
}

test "a capital with an accent counts too, and ß doesn't" {
  var app = seeded(23)
  before = press(edit app, "ÉCLAIRß")
  expect before.contains("Name a dish or a snack")
  expect has_line(before, "ECLAIR")
  after = press(edit app, "\r")
  expect after.contains("Score 1") and shown_heat(after, 'e') == 24
}

test "UK and Côte d'Ivoire are countries" {
  var short = seeded(5), accented = seeded(5)
  first = press(edit short, "")
  expect first.contains("Name a country") and first.contains(" 227 answers left")
  screen = press(edit short, "UK\r")
  expect screen.contains("Score 1") and shown_heat(screen, 'i') == 8
  expect shown_heat(screen, 'u') == 20 and shown_heat(screen, 'k') == 20
  expect press(edit accented, "Côte d'Ivoire").contains(" COTEDIVOIRE")
  expect press(edit accented, "\r").contains("Score 1")
}

test "the longest country melts E and N, and then é is lava too" {
  var app = seeded(5)
  screen = press(edit app, "Saint Vincent and the Grenadines\r")
  expect screen.contains("Score 1") and lava_in(app.game) == "en".bytes
  expect has_line(press(edit app, "é"), "E")
  expect press(edit app, "\r").contains("E is lava! No heat added.")
}

// Each plain letter, and the others that count as it, in lower case.
const accents = [
  ('a', "àáâãäå"),
  ('c', "ç"),
  ('e', "èéêë"),
  ('i', "ìíîï"),
  ('n', "ñ"),
  ('o', "òóôõöø"),
  ('u', "ùúûü"),
  ('y', "ýÿ"),
]

fn both_cases(letters: Str) -> List<Char> { (letters + unicode.upper(letters)).char_list() }

test "every character in Unicode types its plain letter, or else nothing" {
  var letters = Map<Char, Text>()
  for letter in alphabet {
    for char in both_cases("{Char(letter)}") { letters[char] = "{Char(letter)}" }
  }

  for (plain, accented) in accents {
    for char in both_cases(accented) { letters[char] = "{plain}" }
  }

  expect letters.size == 2 * (26 + 28)
  var app = app_with("fig")
  for code in 0..=0x10ffff {
    char = Char.of(u32(code)) else continue
    app.type_char(char)
    expect app.draft == (letters.get(char) else "")
    app.erase_word()
  }
}

test "an accented letter does just what its plain letter does, on every screen" {
  // In play, after a refusal, with A as lava, at the question, and when the game is over.
  var app = app_with("banana papaya a c e i n o u y")
  for keys in each([""], ["x\r"], ["banana\rpapaya\r"], ["\x1b"], ["\x1b", "\r"]) {
    _ = press(edit app, keys)
  }

  quick_esc = each("", "\x1b")
  for (plain, accented) in accents {
    var with_plain = copy app
    typed = press(edit with_plain, "{quick_esc}{plain}")
    entered = press(edit with_plain, "\r")
    for char in both_cases(accented) {
      var with_accent = copy app
      expect press(edit with_accent, "{quick_esc}{char}") == typed
      expect press(edit with_accent, "\r") == entered
    }
  }
}

test "an accented letter cools its plain letter's key" {
  // A, N and U are cold until JANITOR is played.
  var app = with_one_cube()
  _ = press(edit app, each("", "JANITOR\r"))
  for (plain, accented) in accents {
    var with_plain = copy app
    expected = press(edit with_plain, "*{plain}")
    for char in both_cases(accented) {
      var with_accent = copy app
      expect press(edit with_accent, "*{char}") == expected
    }
  }
}
