# Reviews

## 2027-01-07, at 8f721ff
There's one small bug, in the uniqueness of names. I found no wrong answer to a laptop, no lost data, no panic
and no way past a role.

### What I tried
All of it was on the built server, with Postgres. There's no browser here, so I read the pages as text.
- 200 random edits, each published from its page, against a model in Python: 3,600 lookups by a laptop, a draft
  and the help desk, the ranges at every prefix's edge, and the page's count and "None."
- Odd prefixes, names, queries, mail addresses and places to return to, and misspelled or repeated JSON fields.
- Six kinds of 2 MB policy. No request took over 0.4 s.
- Two servers racing on one link, one save and one publication. Repeats with one idempotency key, another site's
  form, a revoked laptop that keeps asking, and admins acting on themselves and on each other.
- A mail relay that refuses, defers or is down, and a kill while an invitation was waiting.
- An upgrade from a database that the build at 8d0cc2d wrote, a restored backup, and SQL that edits a version.

### Bug: a name that's taken can be given to a second laptop or policy
**Input.** On the earlier build at 8d0cc2d, add the policy `"Cafe\u0301"` with the default `tunnel`, publish it,
and enroll the laptop `"Jose\u0301"` on it. Each accent is sent as a character of its own. Start today's build on
that database. Add the policy `"Cafe\u0301"` again, with the default `direct`, publish it, and enroll
`"Jose\u0301"` again, on that one.

**Right answer.** Both get 409 `name_taken`. NOTES.md says that a name is unique "however its accents were sent",
and these are the very same bytes. The earlier build refuses that second laptop.

**What it did.** Both got 201. /policies lists "Café" twice, and two live laptops are called José. Asked about
`José` (with U+00E9), 10.1.1.1 and `ssh`, the help desk said "Through the tunnel" before the second was enrolled, and
"Straight out" after. The first laptop still gets `tunnel`. Both answers end "Café, version 1", and nothing says
that there are two. `GET /api/devices?name=Jos%C3%A9` lists both, so an editor could revoke the wrong one.

A rarer case needs no upgrade. The laptops `"J\u030cx"` and `"j\u030cx"`, which differ only in the case of the J,
both get 201.

### For the owner to decide
README.md, NOTES.md or a ticket allows each of these. I saw each one, and each could hurt someone.
1. **A restore brings back a revoked laptop.** Its key got 401 before the restore, and 200 after, even with
   `is_copy` set. Should a restored portal refuse laptops until someone has checked them?
2. **An older version still misses zoom.exe in a folder,** which is NOTES.md's open question. The help desk says
   "No rule matched", with no hint of why. `/api/policies/1/changes` is empty, though publishing that policy again
   sends the traffic out. Only the policy's page warns of it. Should the help desk and the API say so too?
3. **Some spellings miss a rule to the tunnel, and go straight out with no error.** Under the default `direct`:
   - `::ffff:10.0.0.1` misses include 10.0.0.0/8.
   - `écran.exe`, or `Écran.exe` with its accent sent separately, misses the override for `Écran.exe`.
   - `notepad++.exe` misses its override if the agent doesn't percent-encode it.
4. **The page can warn of an override that it doesn't show.** I added 200 overrides to the tunnel, `a0` to `a199`,
   and removed payroll.exe's. It said "1 override may take traffic out", and left payroll.exe out of the list.
   Should those that it counts come first?
5. **"Traffic that enters the tunnel" says "None."** when a draft adds an override to the tunnel. That's the
   wording that misled you under the first heading.
6. **A name of over 255 bytes gets 400, and no path,** even if it ends in `\payroll.exe`. Folders now count toward
   that, and a Windows path can be longer. What should an agent do then?
7. **A colleague who's already a member can't become the first admin.** With their address as `ADMIN_EMAIL`, the
   server logs a warning and starts as usual. So the admin who left stays, and nobody can disable them until
   an unused address is given.
