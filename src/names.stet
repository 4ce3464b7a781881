// The name of a policy or a laptop. People type these to find one, so a name can't have anything
// that they wouldn't see.
pub type Name = Text
  where is_name(it), "must have 1 to 100 characters, with no spaces at either end"

fn is_name(text: Str) -> Bool {
  1 <= text.char_count() <= 100
    and text == text.trim()
    and not text.char_list().any(char => char.is_unsafe_to_print())
}

expect Name.of("Ann's laptop") is not none
expect ["", " ann", "a\nb", "a\u{202e}b", "a".repeat(101)].all(text => Name.of(text) is none)
