# Reviews

## 2027-01-09, at 70eafed
Two bugs, both at the edge of the quota. No wrong answer or lost data was seen.

### Bugs
1. **Two people's dated grants, within the quota, stop anyone from seeing or adopting any proposal.**
   - Input: load `api`, `docs` and `web` for ann, bo and cy, and name that proposal Web. Then load
     `acme/repo-0` to `acme/repo-48999` for bot0 and for bot1. Each grant ends on one of the 120 days
     from 2027-02-01, drawn at random. All are `write`. That's 98,009 rights, and every load gets 200.
   - Right answer: `GET /proposals` lists Web, and adopting it saves 3. README.md has room for 100,000
     rights, says that requests fit their time at full size, and gives 25 s as the longest seen.
   - What it did: on an idle machine, `GET /proposals` and `GET /proposals/:id` got 504 after 30 s, and
     adopting or rejecting Web got 503 after 30 s. The list failed again on a retry, and after a
     restart. Once bot0 was removed, it took 0.03 s.
   - The list also got 504 for 2 people × 40,000 rights over 100 days, and for 3 × 33,000 over 90 days.
     It took 26 s for 5 × 20,000 over 52 days.
2. **A role that overlaps many others can't be dissolved or have its rights changed.** It takes the
   longest names, so few users would meet it.
   - Input: 9,500 people hold the same ten rights, whose repositories and permissions are 200 bytes each.
     Adopt that role. Adopt nine small roles, and by approved changes give each a different nine of the
     ten rights, and then all 9,500 people, 500 at a time. NOTES.md allows any number of such roles.
     Then `DELETE /roles/:id` for the last.
   - Right answer: 204, with everyone's rights as they were. The service accepted each step, and gives
     no limit on dissolving.
   - What it did: 413 `too_large` on both tries, and the role stayed. Removing four rights from the first
     role was accepted as a request, and its approval got 413 too. With eight roles, both worked. With
     30-byte repositories and 50 roles, dissolving took 4.7 s, and it may use 5 s of CPU.

### For the owner to decide
Each of these was seen, and follows NOTES.md.
- **A move between teams that share a right can't be approved as one list.** Web and Ops both have
  `docs`. Removing bo from Web and adding him to Ops gets 409 `stale`, in either order. Approved apart,
  he has both teams' rights or neither's in between, which the ticket set out to prevent. This is the
  open question in NOTES.md.
- **A waiting change can give rights to a namesake.** Ask to add alex, of Acme, to Ops, with no
  `company`. Remove alex, and load an alex at Beta. The old fingerprint is still good, and Beta's alex
  gets Ops's rights. He also inherits the other's history.
- **A lead's rejection can keep a right in a role for good.** A lead rejects `api` with `docs`, and later
  those two and `prod` are adopted. Even the owner then gets 409 `decided` on asking to take `prod` out.
  And 11 rejections by one lead left a team with four rights nothing that could be proposed.
- **A removed administrator can keep a way in.** One added a lead's account and was then removed. The
  password that they chose still signed in, and showed who holds what.
- **A right that's loaded for a member goes with the role.** Loading `docs` for ann while Web gives it
  answers `already_held`, and stores nothing. Taking her out of Web then takes `docs` too.
- **An invisible character makes a second person.** `bo` with U+FEFF in front, as the first name in an
  exported file may have, or with a zero-width space after, is loaded as someone else. Removing bo
  leaves those grants. NOTES.md refuses "any kind of space" there, but Unicode counts neither as one.
- **One lead can fill the 200 waiting changes.** The owner can't then ask to take someone out of a role
  until one is dropped or approved.

### What else was tried
- About 1,500 random histories of 120 steps on the built server, against a separate model: loads with
  ties and ended grants, naming, splitting, rejecting, adopting, dissolving, near misses, changes, lists
  and restarts. Rights, totals, savings, rule 7, roles' ids and refused lists all agreed.
- Three lists racing while the server was killed, 16 times. Each time one was made whole, or none was.
- Guests, leads and removed accounts; ranks; 130 accounts; repeats with an idempotency key, across a
  restart too; odd names, dates and JSON; and paging by one.
- The full quota held by 1, 3 and 10,000 people, with long names, and about 50 shapes of grants. Apart
  from those with many end dates, proposals took 14 s at most.
- A load of 40,000 grants for someone in 1,200 roles got 422 `over_cpu` when it was repeated, on a busy
  machine. It saves nothing and says to send less, so it isn't counted as a bug.
