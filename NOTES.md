# Notes

## Open questions
None.

## Rules that must always hold
1. My traffic takes the path that the policy says: the override for my application's whole name first, then
   the one for its file name, then any exclusion that covers the address, then the longest include or direct
   prefix, and then the default.
2. A stored prefix has no bit set past its length, and an IPv4 prefix never matches an IPv6 address.
3. Once a version is published, its answers never change, even where its policy would now be refused.
   So one that was published before file names were matched never matches them, whatever rules 1 and 15 say.
4. A mailed password link works at most once.
5. Revoking a lost laptop cuts off that laptop for good, and no other. The help desk is told that a
   laptop is revoked just when its key is refused.
6. Only editors and admins change policies or laptops, only admins add colleagues, and a laptop's key
   can do nothing but ask about that laptop.
7. I never overwrite or publish a colleague's edit that I haven't seen.
8. An admin who's been disabled or demoted lets nobody else in, even by an invitation that they'd sent.
9. Once withdrawing an invitation has succeeded, its link lets nobody in.
10. No ordinary admin can disable or demote an admin who has chosen a password, and nobody can do that to
    the current first admin.
11. For an application that no override matches on either side, a comparison lists an address just when its
    path changes, with the paths that lookups give.
12. The Publish button never publishes an edit that its page didn't compare.
13. A draft never answers a laptop, and a laptop's key learns nothing of it.
14. Signing in never leads to another site.
15. An override with no folder decides for that file name in any folder, unless another names the whole of
    what was sent.
16. An override never decides for a name of which it's neither the whole nor the file name.
17. After a restore as README.md describes, no earlier invitation or password link lets anyone in, whether or
    not it had been mailed.
18. A new version holds all that its draft said, or nothing is published.
19. No laptop or policy is given a name that's taken, whichever release stored it.

## Other rules
- Excluded traffic isn't blocked. `exclude` and `direct` both go straight out, and differ only in that a
  longer `include` can beat a `direct`, and never an `exclude`.
- An ambiguous policy is refused: one that marks a prefix both `include` and `direct`, or gives an
  application two different overrides. An override with a folder may disagree with the one for its file name.
- An older or hand-edited draft that's ambiguous is asked and compared by the first of the lines that clash.
  The later rule isn't listed as unused for that, since no exclusion or longer prefix is to blame.
- A comparison's `from` and `to` have to be whole numbers that fit in 64 bits, so an empty one gets 400.
- A policy's page always compares the current version with the draft, whatever its link says. It says that no
  path changes only if no range and no override does. Every member is told why a draft can't be published.
- Under its first heading, the page counts the changed overrides that may take traffic out: each that becomes
  `direct`, and each to the tunnel that's removed. It leaves out a count of 0, and says "None." only if there's
  no such override and no range. Before the first version, what will go straight out comes first.
- The second heading mirrors the first. It counts the overrides that may bring traffic in: each that becomes
  `tunnel`, and each `direct` one that's removed.
- In each list of overrides on the page, those that the first heading counts come first. Otherwise the changed ones
  are in byte order, as in the API, and the unchanged ones are in the draft's order.
- If the current version matches whole names only, the page also lists the unchanged overrides that will start
  to match in any folder, and counts them on a line of their own: the `direct` ones under its first heading, and
  the others under its second. It then doesn't say that no path changes, or "None." above such a count. The API's
  comparison doesn't list them.
- Signing in returns only to the help-desk page, the list of policies or a policy's page. Someone whose
  session ended before they pressed Publish returns to the comparison, with nothing published.
- Each laptop is assigned one policy, and follows its highest-numbered version.
- `::ffff:10.0.0.1` is IPv6, so no IPv4 prefix matches it, not even an exclusion. An agent on a dual-stack
  socket should ask about `10.0.0.1`.
- Editors and admins manage laptops. Any member may use the help-desk page, and the `help_desk` role can
  look and change nothing.
- A server keeps a limited number of policies in memory. README.md gives the limit.
- After a restore, an invited colleague is still listed as invited, but is mailed nothing until an admin invites
  them again, even if someone asks for a link in their name. README.md says what else to redo.
- A prefix needs its length. One written with bits past that is accepted and cleared, so `10.1.2.3/8` is
  stored as `10.0.0.0/8`.
- A policy has to state its default. It's sent whole, in up to 2 MB, which is about 40,000 rules. It has
  to fit in that as the server writes it back too, so that it's never too large to send again.
- If several exclusions cover an address, the longest is the one that's shown.
- ASCII case, and spaces at either end of an application's whole name, are ignored. The whole name has 1 to
  255 bytes, and every lookup has to give one.
- An application's file name is what follows its last `\` or `/`. A space after the slash is part of it, and a
  name that ends in a slash has none. An override with a folder matches only that whole name, with the same
  slashes. Answers and comparisons show each override by its own name.
- A draft always matches file names, and so does every new version, even one that goes back to an older policy.
- A tab or a line break at either end of an application's name is dropped as a space is, and isn't refused.
- What's unseen in an override's application is what's unseen in a laptop's name. So a joiner is allowed
  inside a Persian or Indic word, and some emoji, such as ❤️, are refused.
- A policy's or a laptop's name has 1 to 100 visible characters. It's unique whatever its case, as the
  database's locale has that, and however its accents were sent. Letters that only look alike, such as a
  Latin and a Cyrillic a, make different names. An older name with an unseen character is kept.
- Laptops and policies that already share a name keep it. The help desk gets 409 and no path for a name that two
  laptops in use share, even if their paths agree. The name is free again once both are revoked.
- Policies and versions are never deleted. To go back, save an old version's policy as the draft, and
  publish that. Each revision of a draft can be published once.
- A laptop whose policy has no published version gets 409 `not_published`, and never a guessed path. It may be
  enrolled on such a policy, but a move to one gets that 409 too, even if the laptop is already on it.
- A help-desk link that leaves out a field gets the form, with no error and no answer. A field that's there
  but empty counts as given, so a link with all three and one of them empty gets an error.
- Revoking frees the laptop's name. To replace a key, revoke the laptop and enroll it again.
- To revoke a laptop in the database, set its `revoked_at` and delete its row of `st_key` in one
  transaction. An upgrade revokes any laptop for which only one of those had been done.
- A draft that's edited in the database needs a higher `revision`, and is checked when it's published.
  Postgres keeps only the last of two fields with one name, so the portal never sees that slip.
- A draft can't be read if it has `null` for a list, or an ASCII control character inside an application's name.
  Its first fault is named, even if an earlier build published that revision without the faulty part.
- A laptop's key works until it's revoked, whatever happens to the editor who enrolled it.
- A password link lasts an hour, and an invitation a week. A newer link ends the last, and using one signs
  the member out everywhere. Asking again within ten minutes of an unused link sends nothing.
- A link that's opened in a tab that's already at /choose-password replaces any code that's in the form.
- An invitation can be renewed until it's withdrawn, expires or is ended by a restore. Anyone can do that, for a
  week at a time, by asking for a link in the invited colleague's name. The link only goes to that address.
- While whoever last sent an invitation is disabled or isn't an admin, its link gets 409, and another admin
  can send it again. Those sent before senders were recorded aren't checked, so review them by hand.
- Any admin can withdraw any waiting invitation, by disabling the invited member. If an ordinary admin does
  that just as an invited admin uses their link, one of the two gets 403.
- To invite that address again, enable the member first, which brings back no link and no unsent mail.
- Only the first admin can enable an admin, change their role or invite them again, even one who has no
  password yet.
- A database in which an earlier release added several first admins keeps them until the next is added. None
  of them can disable or demote another.
