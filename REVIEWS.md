# Reviews

## 2027-01-07, at 8f721ff
There's one small bug, in the uniqueness of names. I found no wrong answer to a laptop, no lost data, no panic
and no way past a role.

### What I tried
All of it was on the built server, with Postgres. There's no browser here, so I read the pages as text.
- 200 random edits, each published from its page, against a model in Python: 3,600 lookups by a laptop, a draft
  and the help desk, the ranges at every prefix's edge, and the page's count and "None."
- Odd prefixes, names, queries, mail addresses and places to return to, and misspelled or repeated JSON fields.
- Six kinds of 2 MB policy. No request took over 0.4 s.
- Two servers racing on one link, one save and one publication. Repeats with one idempotency key, another site's
  form, a revoked laptop that keeps asking, and admins acting on themselves and on each other.
- A mail relay that refuses, defers or is down, and a kill while an invitation was waiting.
- An upgrade from a database that the build at 8d0cc2d wrote, a restored backup, and SQL that edits a version.

### Bug: a name that's taken can be given to a second laptop or policy
**Input.** On the earlier build at 8d0cc2d, add the policy `"Cafe\u0301"` with the default `tunnel`, publish it,
and enroll the laptop `"Jose\u0301"` on it. Each accent is sent as a character of its own. Start today's build on
that database. Add the policy `"Cafe\u0301"` again, with the default `direct`, publish it, and enroll
`"Jose\u0301"` again, on that one.

**Right answer.** Both get 409 `name_taken`. NOTES.md says that a name is unique "however its accents were sent",
and these are the very same bytes. The earlier build refuses that second laptop.

**What it did.** Both got 201. /policies lists "Café" twice, and two live laptops are called José. Asked about
`José` (with U+00E9), 10.1.1.1 and `ssh`, the help desk said "Through the tunnel" before the second was enrolled, and
"Straight out" after. The first laptop still gets `tunnel`. Both answers end "Café, version 1", and nothing says
that there are two. `GET /api/devices?name=Jos%C3%A9` lists both, so an editor could revoke the wrong one.

A rarer case needs no upgrade. The laptops `"J\u030cx"` and `"j\u030cx"`, which differ only in the case of the J,
both get 201.

### For the owner to decide
README.md, NOTES.md or a ticket allows each of these. I saw each one, and each could hurt someone.
1. **A restore brings back a revoked laptop.** Its key got 401 before the restore, and 200 after, even with
   `is_copy` set. Should a restored portal refuse laptops until someone has checked them?
2. **An older version still misses zoom.exe in a folder,** which is NOTES.md's open question. The help desk says
   "No rule matched", with no hint of why. `/api/policies/1/changes` is empty, though publishing that policy again
   sends the traffic out. Only the policy's page warns of it. Should the help desk and the API say so too?
3. **Some spellings miss a rule to the tunnel, and go straight out with no error.** Under the default `direct`:
   - `::ffff:10.0.0.1` misses include 10.0.0.0/8.
   - `écran.exe`, or `Écran.exe` with its accent sent separately, misses the override for `Écran.exe`.
   - `notepad++.exe` misses its override if the agent doesn't percent-encode it.
4. **The page can warn of an override that it doesn't show.** I added 200 overrides to the tunnel, `a0` to `a199`,
   and removed payroll.exe's. It said "1 override may take traffic out", and left payroll.exe out of the list.
   Should those that it counts come first?
5. **"Traffic that enters the tunnel" says "None."** when a draft adds an override to the tunnel. That's the
   wording that misled you under the first heading.
6. **A name of over 255 bytes gets 400, and no path,** even if it ends in `\payroll.exe`. Folders now count toward
   that, and a Windows path can be longer. What should an agent do then?
7. **A colleague who's already a member can't become the first admin.** With their address as `ADMIN_EMAIL`, the
   server logs a warning and starts as usual. So the admin who left stays, and nobody can disable them until
   an unused address is given.

## 2027-01-07, at 861d524
This second review looked where the first didn't, at the same code. There are two bugs, and both need rare
conditions: a restore can mail an invitation that was withdrawn, and a mistyped draft gets a bare 500. I found no
wrong answer to a laptop, no lost data and no panic.

### What I tried
All of it was on the built server, with Postgres. There's still no browser here.
- 2,100 laptops, of which 1,000 were enrolled through two servers at once, and then paging, and 400 revocations.
- 105 versions of 40,000 rules, with 1,000 laptops asking just after a publication, and 100 comparisons at once.
  The comparisons took 8 s in all and about 730 MB, and no laptop's lookup waited over 0.5 s.
- An editor who's disabled, demoted or signed out while their Publish is half sent, or is waiting for a lock.
- A database whose connections are cut or frozen, and then come back, and 60 publications waiting on one row.
- Withdrawing and inviting again while the relay holds the mail, twelve deferred mails before a good one, and a
  restore with mail still queued.
- 10,000 overrides made of joiners, marks and control characters, names in five scripts, drafts edited in SQL,
  the settings for a proxy, and bad settings for the first admin.

### Bug 1: a restore mails a withdrawn invitation, and its link works
**Input.** While the mail relay is down, invite dan@exmaple.com as an admin. Take a backup with `pg_dump`. Withdraw
the invitation, which gets 204. Restore the backup, run `update st_origin set is_copy = true` as README.md says, and
start the server with a relay that works.

**Right answer.** No mail goes to that address, and no link lets it in. README.md says that this start ends "every
session, password link and invitation, including those that had been used or withdrawn". See also rule 9.

**What it did.** Within two seconds of starting, it mailed dan@exmaple.com an invitation. The link got 204, and dan
signed in as an admin, and listed the members. Invitations that a relay had deferred were mailed too, a few minutes
after such a start. One that had been mailed before the backup does end.

README.md's step 2, disabling that member again, ends the new link. But it needs a running server, so the mail can
be out first, and someone who trusts the sentence above has no reason to hurry.

### Bug 2: nobody is told why a mistyped draft can't be published
**Input.** Edit a draft in the database, as NOTES.md allows, and leave out a prefix's length:

    update policy set revision = revision + 1,
      draft = '{"default":"direct","rules":[{"prefix":"10.0.0.1","action":"include"}]}' where id = 1

**Right answer.** /policies/1 says that the draft would be refused, because `rules[0].prefix` isn't a prefix.
NOTES.md says that "Every member is told why a draft can't be published".

**What it did.** The page got 500, and said only "it failed". So did reading the draft, comparing it, asking it and
publishing it. A draft with no `default` also gets 500. The reason is only in the server's log. Laptops keep their
answers, and an editor can save over the draft, though they can't read it first. A test in src/versions.tests
expects the 500 from publishing.

### For the owner to decide
These are besides the seven above. I saw each one, and each could hurt someone.
1. **A misspelled field in a draft that's edited in the database is dropped without a word.** I added
   `"overides":[{"application":"payroll.exe","path":"tunnel"}]` under the default `direct`. The page said "No path
   changes", publishing got 201, and payroll.exe goes straight out. The API refuses the same policy with 400.
   Should publishing refuse it too?
2. **A working laptop can be moved to a policy that has no version.** That gets 204, and the laptop then gets 409
   and no path until someone publishes. Should the move be refused?
3. **`GET /api/devices?name=` with an empty name lists every laptop.** A script that revokes the first match, and
   whose variable is empty, would cut off laptop 1 for good. Should it get 400?
4. **`GET /api/members` says `invited` for an invitation that can't be used.** That's so once it has expired.
   Inviting zoë@x.com through a relay without SMTPUTF8 got 201, and the mail was given up on, which only the log
   says. Should admins be shown which invitations need sending again?
5. **`/healthz` says `ok` while the database can't be reached,** and every lookup gets 503. A proxy would keep
   sending laptops to a copy that has lost its database.
6. **A new first admin isn't added if `ADMIN_PASSWORD` is short, common or unset.** As in 7 above, the server logs
   a warning and starts as usual, and the admin who left is still the first. README.md mentions only `ADMIN_EMAIL`.
