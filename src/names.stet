// The name of a policy or a laptop. People type these to find one, so a name can't have anything
// that they wouldn't see, and its accents are stored one way.
import error
import sql
import unicode
import server/account
import server/db { Tx }

pub type Name = distinct Text where is_name(it)

fn is_name(text: Str) -> Bool {
  1 <= text.char_count() <= 100 and account.is_visible_name(text) and text == unicode.nfc(text)
}

pub Name is Shown {
  fn text(self) -> Text { Text(self) }
}

pub Name is FromText {
  misfit = "must have 1 to 100 visible characters, with no spaces at either end"

  fn read(text: Str) -> Name? { Name.of(unicode.nfc(text)) }
}

// What someone searches for. It needn't be a Name, since an earlier release stored some that
// aren't.
pub type Sought = Text
  where is_sought(it), "must have no control characters, and no spaces at either end"

fn is_sought(text: Str) -> Bool {
  text == text.trim() and not text.char_list().any(char => char.is_unsafe_to_print())
}

// Whether a row's name is this one, whatever the case of either and however their accents are
// spelled. Lowercasing doesn't keep a normal form, so each is tried. Only the composed one takes İ
// for i, as most locales do, and only the other takes it for an i with a dot added.
//
// src/database.stet has an index for each side of the `or`.
pub fn is_same_as(name: Str) -> sql.Fragment<Name> {
  """
    (normalize(lower(normalize(name, nfc)), nfc) = normalize(lower({unicode.nfc(name)}), nfc)
      or lower(normalize(name, nfd)) = lower({unicode.nfd(name)}))
    """
}

// Adds a row with `insert`, or fails with 409 if one of `rivals` has its name. Both refusals are
// needed. The search finds other spellings, which no unique index can cover, since older rows may
// share a name. The table's unique index on `lower(name)` also refuses a few names that the search
// misses, so `insert` has to say `on conflict do nothing`, and return none for those.
pub fn add_if_free<Table: sql.Named, Added>(
  edit tx: Tx,
  name: Name,
  rivals: sql.Rows<Table>,
  noun: Literal,
  insert: fn(edit Tx) -> Added? fails error.Error,
) -> Added {
  taken = error.conflict("another {noun} has that name", code: "name_taken")
  namesakes = rivals.where("{is_same_as(Text(name))}")
  if tx.one<Int>("select id from {namesakes} limit 1") is not none { fail taken }
  insert(edit tx) else fail taken
}

expect Name.of("Ann's laptop") is not none
expect ["", " ann", "a\nb", "a\u{202e}b", "a".repeat(101)].all(text => Name.of(text) is none)
