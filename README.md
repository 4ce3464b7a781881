# Split-tunnel policy portal

A network team uses this portal to decide which traffic from staff laptops goes through the office tunnel, and which
goes straight out. Editors write policies and publish them as numbered versions. Each laptop's agent asks, with its
own key, which path an address and an application take. A help-desk page answers the same question, and shows the
rule that matched. The portal is an HTTP service that keeps its data in Postgres.

## An example
You need Stet, Postgres 14 or later, and curl 7.82 or later. In this folder, start the portal on a new development
database:

    export ADMIN_EMAIL=admin@example.com ADMIN_PASSWORD='a long first password'
    export SMTP=log MAIL_FROM=portal@example.com SITE_URL=http://127.0.0.1:8080
    stet build
    kit/bin/with-database tmp/main

In another shell, sign in as that admin:

    api=http://127.0.0.1:8080/api cookies=$(mktemp)
    curl -c $cookies $api/session --json '{"email": "admin@example.com", "password": "a long first password"}'

Add a policy that tunnels 10.0.0.0/8, except for 10.9.0.0/16 and for Zoom. It starts as a draft at revision 1, so
publish that revision:

    curl -b $cookies $api/policies --json '{"name": "Office", "policy": {
      "default": "direct",
      "rules": [{"prefix": "10.0.0.0/8", "action": "include"}, {"prefix": "10.9.0.0/16", "action": "exclude"}],
      "overrides": [{"application": "zoom.exe", "path": "direct"}]}}'
    curl -b $cookies $api/policies/1/versions --json '{"revision": 1}'

Enroll a laptop on that policy, and keep its key, which is only shown once. Then ask as its agent:

    key=$(curl -s -b $cookies $api/devices --json '{"name": "ann", "policy_id": 1,
      "password": "a long first password"}' | grep -o 'device_[^"]*')
    curl -H "Authorization: Bearer $key" "$api/lookup?address=10.1.2.3&application=ssh"

The answer gives the path, and the rule that decided it:

    {"policy_id":1,"version":1,"path":"tunnel","matched":{"kind":"rule","prefix":"10.0.0.0/8","action":"include"}}

To see it as the help desk does, open http://127.0.0.1:8080/help-desk?laptop=ann&address=10.1.2.3&application=ssh
and sign in.

## How a path is chosen
A path is either `tunnel` or `direct`, which is straight out. Nothing is ever blocked. The first of these that applies
decides:
1. An override for the application's whole name gives its path.
2. An override for the application's file name, which follows its last `\` or `/`, gives its path.
3. Any `exclude` prefix that covers the address sends it straight out, however short the prefix is.
4. The longest `include` or `direct` prefix that covers the address sends it through the tunnel or straight out.
5. The policy's default gives the path.

An application's name is matched with only ASCII case ignored, and its accents have to be sent the same way as in the
override. So `ZOOM.exe` matches `zoom.exe`, but `écran.exe` doesn't match `Écran.exe`. A name of over 255 bytes,
counting its folders, gets 400 and no path. NOTES.md has the finer rules.

## The pages
/help-desk shows any member what a laptop would be told. A link can fill in its `laptop`, `address` or `application`,
as in `/help-desk?laptop=ann`, and one with all three shows the answer.

/policies lists the policies. Each one's page, such as /policies/1, compares its current version with its draft, so
any member can see what will change before it's published. It starts with the traffic that would leave the tunnel: how
many changed overrides may take some out, and which ranges do. The same follows for traffic that would enter it. The
page shows up to 200 lines of each list, starting with the overrides that may take traffic out, and the API gives them
all. Editors and admins can publish from there, and do the rest of their work through the API.

Someone who opens one of these pages while signed out returns to it after signing in. Any other sign-in leads to the
help desk.

## The API
Paths are under /api, and bodies are JSON. The roles are `help_desk`, `editor` and `admin`, and each may
do all that those before it may.

| Who | Route | Body | What it does |
|-|-|-|-|
| Anyone | `POST /session` | `email`, `password` | Signs in, with a cookie |
| | `POST /password-links` | `email` | Mails a link to choose a password |
| | `POST /password` | `code`, `password` | Uses the code that follows the link's `#` |
| A laptop | `GET /lookup` | | Answers under the current version of its policy |
| Help desk | `DELETE /session` | | Signs out |
| | `GET /policies`, `/policies/:id/draft` | | Lists policies, or shows a draft and its `revision` |
| | `GET /policies/:id/versions`, `…/versions/:number` | | Lists versions, newest first, or shows one |
| | `GET /policies/:id/versions/:number/lookup` | | Answers under that version |
| | `GET /policies/:id/draft/lookup` | | Answers under the draft, with its `revision` |
| | `GET /policies/:id/changes` | | Compares the current version with the draft |
| | `GET /devices`, `/devices?name=…` | | Lists laptops |
| | `GET /devices/:id/lookup` | | Answers as that laptop would be answered |
| Editor | `POST /policies` | `name`, `policy` | Adds a policy, as a draft at revision 1 |
| | `PUT /policies/:id/draft` | `revision`, `policy` | Replaces the draft, if it's still at that revision |
| | `POST /policies/:id/versions` | `revision` | Publishes the draft, if it's still at that revision |
| | `POST /devices` | `name`, `policy_id`, your `password` | Enrolls a laptop, and shows its `key` once |
| | `PUT /devices/:id/policy` | `policy_id` | Gives it another policy, which has to have a version |
| | `POST /devices/:id/revoke` | | Cuts it off |
| Admin | `GET /members` | | Lists colleagues |
| | `POST /members` | `email`, `role` | Adds one, and mails them a link |
| | `PUT /members/:id/role` | `role` | Changes their role |
| | `POST /members/:id/disable`, `…/enable` | | Shuts them out or withdraws their invitation, or lets them back in |

- Each lookup takes `?address=…&application=…`. Percent-encode the name, since a plain `+`, as in `notepad++.exe`,
  is read as a space.
- The lists of policies, versions and laptops come 100 at a time, so pass a reply's `next` as `?after=`.
- `GET /api/devices?name=`, with an empty name, lists laptops as if no name were given.
- `GET /api/members` says `invited` even once the invitation has ended.
- Adding, saving or publishing a policy gets 400 if an override's application has an unseen character, such as a
  no-break space. The reply names the field, and gives the character's number, such as U+00A0. So an application whose
  real name has one can't be given a new override, though a lookup may still ask about it.

### Comparing
In `/policies/:id/changes`, `?from=N` puts version N in place of the current one, and `?to=N` in place of the
draft. A draft that's only ambiguous, too large or has an unseen character can still be read, asked and compared.

| Field | What it holds |
|-|-|
| `from`, `to`, `revision` | The versions' numbers, and the draft's revision. `from` is null if nothing's published, `to` is null for the draft, and `revision` is null otherwise. |
| `laptops` | How many follow the policy now, leaving out revoked ones. |
| `addresses` | Each range whose path changes for an application with no override, as `first`, `last`, `before` and `after`. Both ends are included. They ascend, IPv4 first. If nothing's published, they hold every address, with `before` null. |
| `applications` | Each whose override is added, removed or changed, as `application`, `before` and `after`, in byte order. Null means no override. |
| `unused` | Each `include` or `direct` rule of the second policy that exclusions and longer prefixes cover all of. These don't prevent publishing. |

Two of the largest policies take 0.2 to 0.6 s to compare, and the reply can be about 10 MB. That's done on other
threads than laptops' lookups.

### A draft that can't be read
A draft that's edited in the database is read as strictly as a request is, so a misspelled field is never skipped.
If it can't be read in full as a policy, its page says why and has no button, and publishing it gets 400. Reading,
asking or comparing it gets 409, with the `revision` at which to save over it:

    {"error":"the draft, at revision 2, can't be read: policy.default: is needed","code":"unreadable_draft","field":"policy.default","revision":2}

## Running it
`stet release` builds out/main, which is the program to deploy. It needs Postgres 14 or later, with the encoding UTF8,
and any number of copies can share one database.

| Setting | Meaning |
|-|-|
| `DATABASE_URL` | The Postgres database. The server creates its tables. |
| `ADMIN_EMAIL`, `ADMIN_PASSWORD` | The first admin, who is added once, and who alone can disable or demote other admins. |
| `SMTP`, `SMTP_LOGIN` | The mail relay's `HOST:PORT`, and `user:password@HOST` if it needs a login. `SMTP=log` prints mail instead. |
| `MAIL_FROM`, `SITE_URL` | Who password links come from, and the address that they lead to. |
| `HOST`, `PORT` | Where it listens, which is 127.0.0.1:8080 by default. |
| `HOSTS`, `STET_BEHIND_PROXY=https` | When it's deployed: its host names, and that a proxy in front provides TLS. |

`/healthz` only shows that a server is running. It says `ok` even while the database can't be reached.

### Replacing the first admin
When the first admin leaves, restart with a new `ADMIN_EMAIL` and its `ADMIN_PASSWORD`. That admin takes over as the
only first admin, and earlier ones become ordinary admins, so sign in and disable them. An address that was used
before, or that's already a member's, changes nobody's rights.

A new first admin isn't added if `ADMIN_PASSWORD` is refused, as a short one is. The server starts, and only its log
says so.

### Policies in memory
Each server keeps up to 1,000 versions in memory, with up to 500,000 rules and overrides in all, which is
about twelve of the largest policies. With more than that in use, the answers are the same, but a lookup can
take about 35 ms in place of 2. The limit is in src/version_cache.stet.

## Upgrades and restores

### Versions that only match whole names
A published version's answers never change, so one that was published before the portal matched file names still
matches whole names only. To upgrade:
1. Stop every copy of the earlier build before anyone publishes, since it would match a new version by whole names
   too. Once the new build has started on a database, the earlier one refuses to.
2. For each policy, save the draft again, even unchanged, and publish it. Its page lists the overrides that will
   start to match in any folder, and warns of the `direct` ones. The API's comparison leaves those out, since the
   overrides themselves don't change.

### Laptops that share a name
Earlier releases could give two laptops one name. While both are in use, the help-desk page says so and gives no path.
`/api/devices?name=…` lists them, so revoke one and enroll it under another name.

### Overrides with unseen characters
Earlier releases accepted an override whose application has an unseen character. Drafts and versions that have one can
be read, and the versions answer as they always did. To publish that draft, or go back to that version, first mend or
remove the override.

### After restoring a backup
A restore undoes all that happened since the backup, so keep a record of revocations and of who has left
outside the database. Before starting a server, run `update st_origin set is_copy = true`. That has the next
start end every session, password link and invitation, including those that had been used or withdrawn, and those
still waiting to be mailed. Make that start with this build, since an earlier one would send the waiting mail.
Then, before letting people back in:
1. Revoke again each laptop that was revoked since, because its key works again.
2. Disable again whoever was disabled or had their invitation withdrawn, and repeat any change of role. If
   the first admin has changed, start with the current `ADMIN_EMAIL`, which takes over again.
3. Send again the invitations that are still wanted, and invite again whoever joined since. Anyone who changed
   their password has the old one back, and should ask for a link.
4. Save and publish again any later policy. Version numbers are handed out again, so a number that was noted
   since the backup may come to mean another version. So are revisions, so reload any policy's page that was
   left open before pressing Publish.
5. Enroll again the laptops that were enrolled since, whose keys are gone, and repeat any change of a
   laptop's policy.

## What's proved, and what isn't
The proofs are about what's worked out from a policy, and hold for every policy, address and application. The
steps before and after that are only tested: reading the right version or draft, knowing whether it matches file
names, and showing the result in JSON or on a page.

**Proved of lookups:**
- The path follows the order at the top of this page, and the override or rule that's reported is one that
  decides it. Of several exclusions, that's the longest.
- An address that only `include` rules cover is tunneled, unless an override says otherwise.
- An override with no folder decides for that file name in any folder, unless another names the whole of what was
  sent. The exception is a version from before file names were matched, where it decides only for the whole name.
- An override never decides for a name of which it's neither the whole nor the file name.
- A prefix has every bit past its length at zero. It matches just the addresses of its own family that start with
  its bits, so an IPv4 prefix never matches an IPv6 address.

**Proved of saving a policy:**
- A prefix that's read from text has the length that was written, and covers the address that was written.
- The JSON that's written for a policy holds all of it, with every prefix and name. That the server gets the same
  policy back is only tested, since the proof leaves out Postgres and earlier builds, and uses another JSON
  reader than the server does.
- The check for an ambiguous policy refuses just those that are. In a policy that passes it, the order of the
  rules and overrides never changes a path.

**Proved of comparisons,** even with an ambiguous draft:
- For an application that no override in either policy matches, an address is listed just when its path changes,
  with the paths that lookups give. With nothing published, every address is listed.
- The ranges ascend, each stays in its family, and no two could be joined.
- An application is listed just when its override differs, once, and in byte order.
- A rule is listed as unused just when it's an `include` or `direct` rule that exclusions and longer prefixes cover
  all of. Their order, and that each comes once, are only tested.
- If a draft sends straight out any traffic that a version tunnels, the policy's page has something to warn of:
  a range with that address, or at least one override. The same goes for traffic that enters the tunnel. That the
  page counts the right overrides, lists first those that it warns of, and says "None." only if there's nothing to
  tell, is only tested. The API's comparison can be empty even so, beside a version from before file names were
  matched.

**Proved of signing in:** the place that's chosen to return to starts with /help-desk or /policies, so it's on this
site. That the form leads there, and that it's the link that was opened, are only tested.

**Checked on every save and publication,** with a proof that no policy passes the check wrongly:
- The policy is small enough to send back, with its revision, in a 2 MB request. Sending it back is only tested.
- No override has an unseen character, by the same test that a laptop's name gets. Which characters that test
  finds, which names stay accepted, and the number in the reply are only tested.

**Checked by the compiler:** a route can only write a draft or a version through src/policy_rows.stet, and
can only hand it a policy that has passed the checks for ambiguity, size and unseen characters. That file's own
three writes are only tested. A handler for a laptop is only given that laptop's policy's versions. Neither rule
binds a migration, or src/access.stet, which hands out the tables. Each statement that a route or a job sends is
checked against the schema when the tests run, except for the three in src/library_tables.stet, which are only tested.

**Checked by the database, at every commit,** whichever program sends it:
- A published version can't be updated or deleted, and a new one has to name its draft's latest revision.
  That it holds that draft's policy is only tested.
- A draft can't change unless its revision rises, and a policy can't be deleted.
- A laptop has one key until it's revoked, and none after. That key can't be swapped, moved to another
  laptop or given an expiry. A revocation can't be undone, and a laptop's row can't be deleted.
- A laptop can't be moved to a policy that has no version.
- An invited colleague can't set a first password while their invitation's recorded sender is disabled or
  isn't an admin. Recording the sender is only tested.

These are triggers, so they don't bind someone who turns triggers off or restores an older backup.

**Only tested:**
- A version's answers never change. One test holds versions as the first release stored them, with
  the answers that they must always give. A script compares the built server's answers with Python's
  `ipaddress` on a policy of about 40,000 rules, and asks again after a restart.
- A lookup finds and caches the right version, which is compared with a plain model. Its answer is shown rightly, in
  JSON and on the page.
- An application's ASCII case and outer spaces are ignored, and a malformed prefix is refused.
- The right names of laptops and policies are accepted, and the right ones count as the same, however they were stored.
  The routes look for a taken name, so that doesn't bind plain SQL, or an earlier build that's still running.
- A password link works at most once, and revoking a laptop cuts off that one alone. Both are tried with crashes and
  lost replies.
- Each role and each laptop's key can do only what it may, and editors can't overwrite or publish an edit that they
  haven't seen.
- The Publish button only publishes the revision that its page compared, a comparison describes one moment while a
  colleague saves and publishes, and a draft never answers a laptop.
- A draft that can't be read in full is never published, and every route says where it's wrong. Six kinds of slip are
  tried in each field.
- A comparison counts the right laptops.
- Comparing the largest policies takes under two seconds, and doesn't hold up lookups. A script times that
  on the built server, and checks every range and unused rule against a model in Python.
- Admins can only disable or demote those whom they may, and a withdrawn invitation's link lets nobody in.
- After a restore no earlier link works or is mailed, whatever the relay had done with it, and an ordinary restart
  still sends what's waiting. The tests mark a database as a copy, and don't run `pg_restore`.
- Just a new `ADMIN_EMAIL` takes over, and two servers that start together leave one first admin.
- The rules hold in races on one link, one withdrawal, one revocation, one name and one draft. Each runs in a sample of
  orders from ten starting positions, and a script repeats them on two real servers.
- A key or a stranger learns nothing of drafts or of other policies and laptops, and the replies to a sign-in or a
  request for a link don't show who has an account. Timing isn't compared.

**Not tested:** no test opens the pages in a real browser. One reads the script that copies a link's code into the
form, and none runs it.
