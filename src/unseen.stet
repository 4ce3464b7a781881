// Refuses an override whose application has a character that can't be seen, and says which it is.
// This isn't a rule of Application, since lookups and old versions may have such a name.
import error
import server/account

// `at` is the override's position in its policy.
pub fn check_override(at: Int, application: Str) {
  require application == application.trim()

  if account.is_visible_name(application) { return }
  unseen = first_unseen(application) else panic("a trimmed name has no other fault")
  fail error.with_field(
    error.bad_request("has the unseen character {number_of(unseen)}", code: "unseen_character"),
    "policy.overrides[{at}].application",
  )
}

// A joiner is in order between the letters of some scripts, so each character is also tried beside
// its neighbors.
fn first_unseen(text: Str) -> Char? {
  chars = text.char_list()
  for at, char in chars {
    if char == ' ' or account.is_visible_name("{char}") { continue }
    is_inside = 0 < at < chars.size - 1
    if not (is_inside and account.is_visible_name("{chars[at - 1]}{char}{chars[at + 1]}")) {
      return char
    }
  }

  none
}

const hex_digits: [Literal; 16] = [
  "0", "1", "2", "3", "4", "5", "6", "7", "8", "9", "A", "B", "C", "D", "E", "F",
]

// Such as U+00A0. An error's sentence can only be built from literals.
fn number_of(char: Char) -> error.Sentence {
  var number: error.Sentence = "U+"
  for digit in Int(char).hex(4).bytes {
    number = "{number}{hex_digits[digit.to_digit(16) else panic("it's a hex digit")]}"
  }

  number
}
