// Where someone goes once they've signed in.

const home: Href = "/help-desk"

// Returns the page that a path and query name, if it's one to come back to. Anyone can write a link
// to the sign-in form, so nothing else is followed.
pub fn page(target: Str) -> Href? {
  // An Href can have this control character, but a header can't.
  if target.has(0x7f) { return none }

  // A browser sends a query's backslash as it is, as in ?laptop=CORP\ann, and an Href can't have
  // one.
  link = try Href.on_this_site(target.replace(`\`, "%5C"))
  path = link.cut('?').0
  is_policy = path.strip_prefix("/policies/") is some(id) and id.to_u64() is not none
  if path == "/help-desk" or path == "/policies" or is_policy { link } else { none }
}

pub fn page_or_home(target: Str) -> Href {
  // The harm: it's never another site's address.
  claim result.starts_with("/help-desk") or result.starts_with("/policies")

  page(target) else home
}

// The link to the sign-in form, for someone who was refused this target.
pub fn by_sign_in(target: Str) -> Href {
  if page(target) is none { "/sign-in" } else { "/sign-in?next={target}" }
}
