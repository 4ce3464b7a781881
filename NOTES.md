# Notes

## Open questions
None.

## Rules that must always hold

### Paths
1. My traffic takes the path that the policy says. The override for my application's whole name decides first, and
   then the one for its file name, in any folder. No other override decides for it. After those come any exclusion
   that covers the address, then the longest include or direct prefix, and then the default.
2. A stored prefix has no bit set past its length, and an IPv4 prefix never matches an IPv6 address.
3. Once a version is published, its answers never change, even where its policy would now be refused. So one that
   was published before file names were matched never matches them, whatever rule 1 says.

### Drafts
4. I never overwrite or publish a colleague's edit that I haven't seen, and the Publish button never publishes an
   edit that its page didn't compare.
5. A new version holds all that its draft said, or nothing is published.
6. For an application that no override matches on either side, a comparison lists an address just when its path
   changes, with the paths that lookups give.
7. A draft never answers a laptop, and a laptop's key learns nothing of it.

### Laptops and names
8. Revoking a lost laptop cuts off that laptop for good, and no other. The help desk is told that a laptop is
   revoked just when its key is refused.
9. No laptop or policy is given a name that's taken, whichever release stored it.

### Access
10. Only editors and admins change policies or laptops, only admins add colleagues, and a laptop's key can do
    nothing but ask about that laptop.
11. No ordinary admin can disable or demote an admin who has chosen a password, and nobody can do that to the
    current first admin.
12. An invitation or a password link works at most once. None from before a restore, done as README.md describes,
    lets anyone in, whether or not it had been mailed. Nor does an invitation once withdrawing it has succeeded, or
    while its sender is disabled or demoted, since such an admin lets nobody else in.
13. Signing in never leads to another site.

## Other rules

### Prefixes
- A prefix needs its length. Bits past that are accepted and cleared, so `10.1.2.3/8` is stored as `10.0.0.0/8`.
- `::ffff:10.0.0.1` is IPv6, so no IPv4 prefix matches it, not even an exclusion. An agent on a dual-stack socket
  should ask about `10.0.0.1`.

### Applications
- Every lookup has to name an application. Spaces, tabs and line breaks at either end of the whole name are ignored.
- A space after the last slash is part of the file name, and a name that ends in a slash has no file name.
- An override with a folder matches only that whole name, with the same slashes. It may disagree with the override
  for its file name.
- A draft always matches file names, and so does every new version, even one that goes back to an older policy.

### Drafts and versions
- A policy has to state its default. It's sent whole, in up to 2 MB, which is about 40,000 rules. It has to fit in
  that as the server writes it back too.
- An ambiguous policy is refused: one that marks a prefix both `include` and `direct`, or gives an application two
  different overrides. An older or hand-edited draft that's ambiguous is asked and compared by the first of the
  lines that clash, and the later rule isn't listed as unused for that.
- Each revision of a draft can be published once. To go back, save an old version's policy as the draft, and
  publish that.
- A hand-edited draft can't be read if it has `null` for a list, or an ASCII control character inside an
  application's name. Its first fault is named, even if an earlier build published that revision without the faulty
  part. Postgres keeps only the last of two fields with one name, so the portal never sees that slip.
- A comparison's `from` and `to` have to be whole numbers that fit in 64 bits, so an empty one gets 400.

### A policy's page
- It always compares the current version with the draft, whatever its link says. Every member is told why a draft
  can't be published.
- Its first two headings mirror each other: one is for traffic that will go straight out, even before the first
  version, and the next for traffic that will use the tunnel. Each counts the overrides that are given its path,
  with those to the other path that are removed. A second line counts the unchanged overrides to its path that will
  start to match in any folder. A count of 0 is left out. A heading says "None." only if it has no count and no
  range, and the page says that no path changes only if that's true of both.
- Apart from putting first the overrides that the first heading counts, it lists changed ones in byte order, and
  unchanged ones in the draft's order.

### Links to pages
- A help-desk link that leaves out a field gets the form, with no error and no answer. A field that's there but
  empty counts as given, so a link with all three and one of them empty gets an error.
- Someone whose session ended before they pressed Publish signs in and returns to the comparison, with nothing
  published.

### Laptops
- Each laptop is assigned one policy, and follows its highest-numbered version.
- A laptop whose policy has no version gets 409 `not_published`, and never a guessed path. It may be enrolled on
  such a policy, but a move to one gets that 409 too, even if the laptop is already on it.
- A laptop's key works until it's revoked, whatever happens to the editor who enrolled it. To replace a key, revoke
  the laptop and enroll it again.
- To revoke a laptop in the database, set its `revoked_at` and delete its row of `st_key` in one transaction. An
  upgrade revokes any laptop for which only one of those had been done.

### Names
- A policy's or a laptop's name has 1 to 100 visible characters. There and in an override, a joiner is allowed
  inside a Persian or Indic word, and some emoji, such as ❤️, are refused.
- A name is unique whatever its case, as the database's locale has that, and however its accents were sent. Letters
  that only look alike, such as a Latin and a Cyrillic a, make different names.
- A laptop's name is free again once every laptop that has it is revoked. While two in use share one, the help desk
  gets 409 for it, even if their paths agree.

### Invitations and password links
- A password link lasts an hour, and an invitation a week. A newer link ends the last, and using one signs the
  member out everywhere. Asking again within ten minutes of an unused link sends nothing.
- Anyone can renew an invitation, for a week at a time, by asking for a link in the invited colleague's name. The
  link only goes to that address. Once the invitation has expired, been withdrawn or been ended by a restore,
  nothing is mailed until an admin invites them again.
- Any admin can withdraw any waiting invitation, by disabling the invited member. If an ordinary admin does that
  just as an invited admin uses their link, one of the two gets 403. To invite that address again, enable the member
  first, which brings back no link and no unsent mail.
- While whoever last sent an invitation is disabled or isn't an admin, its link gets 409, and another admin can send
  it again. Those sent before senders were recorded aren't checked, so review them by hand.
- A link that's opened in a tab that's already at /choose-password replaces any code that's in the form.

### Admins
- Only the first admin can enable an admin, change their role or invite them again, even one who has no password yet.
- If an earlier release added several first admins, none of them can disable or demote another.
