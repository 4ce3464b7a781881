import json
import unicode

fn as_stored(sent: Str) -> Text? {
  json.try_decode<Name>(json.quote(sent)).map(name => "{name}")
}

test "no character that can't be seen gets into a name, wherever it's put" {
  for code in 0..=0xe0fff {
    char = Char.of(u32(code)) else continue
    is_unseen = unicode.is_default_ignorable(char) or char.is_space() or char.is_unsafe_to_print()
    if not is_unseen { continue }
    expect as_stored("{char}") is none
    expect as_stored("{char}ann") is none and as_stored("ann{char}") is none
    expect (as_stored("an{char}n") is none) == (char != ' ')
  }
}

test "a name is stored one way, however its accents were sent" (text: Text) {
  sent = each("", "Jos\u{e9}", "\u{d55c}", "\u{212b}") + text
  expect as_stored(unicode.nfd(sent)) == as_stored(sent)
  expect as_stored(unicode.nfc(sent)) == as_stored(sent)
}

test "a name in any script is kept as it was typed" {
  name = each("Ann's laptop", "José’s MacBook (2)", "Ноутбук", "山田のPC", "لپ\u{200c}تاپ", "💻")
  expect as_stored(name) == name
}
