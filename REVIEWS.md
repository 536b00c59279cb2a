# Reviews

## 2027-01-09, at 70eafed
Two bugs, both at the edge of the quota. No wrong answer or lost data was seen.

### Bugs
1. **Two people's dated grants, within the quota, stop anyone from seeing or adopting any proposal.**
   - Input: load `api`, `docs` and `web` for ann, bo and cy, and name that proposal Web. Then load
     `acme/repo-0` to `acme/repo-48999` for bot0 and for bot1. Each grant ends on one of the 120 days
     from 2027-02-01, drawn at random. All are `write`. That's 98,009 rights, and every load gets 200.
   - Right answer: `GET /proposals` lists Web, and adopting it saves 3. README.md has room for 100,000
     rights, says that requests fit their time at full size, and gives 25 s as the longest seen.
   - What it did: on an idle machine, `GET /proposals` and `GET /proposals/:id` got 504 after 30 s, and
     adopting or rejecting Web got 503 after 30 s. The list failed again on a retry, and after a
     restart. Once bot0 was removed, it took 0.03 s.
   - The list also got 504 for 2 people × 40,000 rights over 100 days, and for 3 × 33,000 over 90 days.
     It took 26 s for 5 × 20,000 over 52 days.
2. **A role that overlaps many others can't be dissolved or have its rights changed.** It takes the
   longest names, so few users would meet it.
   - Input: 9,500 people hold the same ten rights, whose repositories and permissions are 200 bytes each.
     Adopt that role. Adopt nine small roles, and by approved changes give each a different nine of the
     ten rights, and then all 9,500 people, 500 at a time. NOTES.md allows any number of such roles.
     Then `DELETE /roles/:id` for the last.
   - Right answer: 204, with everyone's rights as they were. The service accepted each step, and gives
     no limit on dissolving.
   - What it did: 413 `too_large` on both tries, and the role stayed. Removing four rights from the first
     role was accepted as a request, and its approval got 413 too. With eight roles, both worked. With
     30-byte repositories and 50 roles, dissolving took 4.7 s, and it may use 5 s of CPU.

### For the owner to decide
Each of these was seen, and follows NOTES.md.
- **A move between teams that share a right can't be approved as one list.** Web and Ops both have
  `docs`. Removing bo from Web and adding him to Ops gets 409 `stale`, in either order. Approved apart,
  he has both teams' rights or neither's in between, which the ticket set out to prevent. This is the
  open question in NOTES.md.
- **A waiting change can give rights to a namesake.** Ask to add alex, of Acme, to Ops, with no
  `company`. Remove alex, and load an alex at Beta. The old fingerprint is still good, and Beta's alex
  gets Ops's rights. He also inherits the other's history.
- **A lead's rejection can keep a right in a role for good.** A lead rejects `api` with `docs`, and later
  those two and `prod` are adopted. Even the owner then gets 409 `decided` on asking to take `prod` out.
  And 11 rejections by one lead left a team with four rights nothing that could be proposed.
- **A removed administrator can keep a way in.** One added a lead's account and was then removed. The
  password that they chose still signed in, and showed who holds what.
- **A right that's loaded for a member goes with the role.** Loading `docs` for ann while Web gives it
  answers `already_held`, and stores nothing. Taking her out of Web then takes `docs` too.
- **An invisible character makes a second person.** `bo` with U+FEFF in front, as the first name in an
  exported file may have, or with a zero-width space after, is loaded as someone else. Removing bo
  leaves those grants. NOTES.md refuses "any kind of space" there, but Unicode counts neither as one.
- **One lead can fill the 200 waiting changes.** The owner can't then ask to take someone out of a role
  until one is dropped or approved.

### What else was tried
- About 1,500 random histories of 120 steps on the built server, against a separate model: loads with
  ties and ended grants, naming, splitting, rejecting, adopting, dissolving, near misses, changes, lists
  and restarts. Rights, totals, savings, rule 7, roles' ids and refused lists all agreed.
- Three lists racing while the server was killed, 16 times. Each time one was made whole, or none was.
- Guests, leads and removed accounts; ranks; 130 accounts; repeats with an idempotency key, across a
  restart too; odd names, dates and JSON; and paging by one.
- The full quota held by 1, 3 and 10,000 people, with long names, and about 50 shapes of grants. Apart
  from those with many end dates, proposals took 14 s at most.
- A load of 40,000 grants for someone in 1,200 roles got 422 `over_cpu` when it was repeated, on a busy
  machine. It saves nothing and says to send less, so it isn't counted as a bug.

## 2027-01-09, at 3a05a52
A second review of the same code, which looked where the first didn't. Two more bugs, and no lost data.
All rights are `write`, and have no end unless one is given.

### Bugs
1. **A right can't be revoked from an account that has it through many roles.** It takes a large company.
   - Input: 1,500 teams of two people. Each team has `acme/wiki` and 20 repositories of its own, named
     like `acme/platform/services/team-7-repo-19`. ci-bot has them all. That's 93,001 rights. Name and
     adopt the 1,500 proposals, which puts ci-bot in each role. Then `POST /people/ci-bot/revoke` for
     `acme/wiki`.
   - Right answer: 204, and ci-bot keeps its other rights. README.md says that revoking "works whenever
     they have it" and that requests fit their time at full size. The data is within the quota, and every
     role is one that the service proposed.
   - What it did: 422 `over_cpu` after 1 s, on all eight tries on an idle machine, one after a restart.
     ci-bot kept the right. The message says to "ask for less at once", but it's a single right.
   - It worked in 0.6 s with 1,000 such teams, and in 0.7 s with 2,000 teams of 10 repositories. With
     1,000 teams and ci-bot also in a role of 18,000 rights, it took 0.8 s to revoke one of those, to list
     that role's near misses, or to approve ci-bot's.
2. **A split is refused for a part that "saves nothing", though it does save.**
   - Input: ann and bo have `api`, `docs`, `ci`, `db`, `infra`, `logs`, `ops` and `web`. Cy, di and ed have
     `api` and `docs`. Split the proposal of eight rights into Docs (`api`, `docs`) and Ops (the other six).
   - Right answer: 200, with Docs for five people, saving 3. NOTES.md refuses a part only if it "would
     save nothing" or is decided, and says that a named proposal takes in others who fit.
   - What it did: 409 `no_saving` for `parts[0].rights`, while `GET /proposals` listed that very bundle.
     After a split into Ops alone, `api` with `docs` was named and adopted: five joined, and it saved 3.
   - A split that succeeds can answer with numbers that the list contradicts. If flo also has all eight,
     the split says that Docs has 3 people and saves 1, and the list straight afterward says 6 and 4.

### For the owner to decide
Each of these was seen, and breaks no rule in NOTES.md.
- **The two companies' repositories are taken for one if they share a name.** Load `api`, `docs` and `web`
  for people at Acme and at Beta, and both are put in one role, with no warning. A right that's added to
  it then goes to both, and the effects don't show anyone's company. A person's namesake is refused, but
  README.md doesn't say that repositories need a company in their names, and its example has none.
- **An owner can't be removed.** Starting with a new `OWNER_NAME` makes a second owner, who gets 403
  `outranked` on removing the first. An owner who leaves, or whose password is stolen, keeps all access.
- **Grants that have ended fill the quota.** With 100,000 that ended a month ago and none in force, a load
  of one grant gets 409 `over_quota`. They can be cleared only a right or a person at a time.
- **Declining a near miss for one role declines it for others.** Flo lacks just `docs` for both Web and
  Ops. Declining Web's offer removes Ops's too, and no route lists or undoes what was declined.
- **Naming one proposal can drop an earlier named one from the list,** even if they share no right. It
  happened 9 times in 107,000 namings, in random histories with adoptions and revocations.

### What else was tried
- About 5,400 random histories on crowds of up to 40 people, mostly naming, splitting and rejecting. No
  request got a 5xx, each newly named proposal kept its people, and those shown joined until the days
  shown. Another 2,600 also changed and dissolved roles, and were killed midway and restarted on a copy
  whose date was a week later, so that memberships had ended.
- Data saved by the builds at 135e635 and c5992c5 read back the same, and its roles could be changed. A
  `.\admin` that the first had loaded can't be looked up or removed, though it can no longer be loaded.
- Each data file cut short, emptied, corrupted or deleted. The server had all its data or didn't start.
  A second server on the same folder didn't start, nor did an old build on newer data.
- Histories of up to 1.2 million rights, 100 rejections of 20,000 rights each, bad cursors, odd passwords
  and account names, and role names that differ only by case in German and Greek.
- Up to 30 lists of proposals at once. All were answered, and a revocation meanwhile took 0.02 s.
- About 30 shapes with no end dates, most with a bot that holds every repository. None failed, but the
  search is slow there too: 22 s for a bot with 50,000 repositories and 100 people who each have 500 of
  its first 20,000. Each rejection of a proposal took as long again.
