# Notes

## Open questions
- **Do a dated grant and one with no end count as ending together?** Not for rule 7. A membership
  can't replace the grant that outlasts it, so a role of those two would save nothing and break rule 2.
- **In what order does rule 7 adopt the proposals?** In the list's. In another order, an overlapping
  role may no longer be worth joining, and leave a few shared grants. The list is worked out again
  after each adoption, so the rule then holds of the new list.
- **Should a lead's rejections be limited, or an administrator be able to undo one?** Neither is so.
  One lead can rule out any bundle for good, and some thousands of very large rejections would stop
  the proposals from being worked out.
- **Should an account have to change its first password?** It doesn't. So an administrator who has been
  removed can still sign in as a lead whom they added, until that lead changes it.
- **Should `effective` leave out rights that have ended?** It lists them, with an `until` in the past.
- **Is a name that's loaded again after a removal the same person?** It's taken to be, even at the other
  company. They share one history, and a near miss stays declined if the company is the same.

## Rules that must always hold
1. Adopting or dissolving a role never changes what anyone can do, or until when.
2. A role is proposed only if it reduces the total number of assignments.
3. A bundle that was rejected is never proposed again unchanged.
4. Nobody gains or loses a right unless an administrator loads it, revokes it or approves that exact
   near miss.
5. Only people who were given an account can see who holds what.
6. A change that was acknowledged survives a crash, and none is left half done.
7. A rejection, or a split, rules out that exact bundle and no other. If every listed proposal were
   adopted, no other bundle of two or more rights would still be held by three or more people as direct
   grants in force, with each person's all ending on the same day or all having no end.

## Other rules
- An assignment is a direct grant, a membership of a role, or a right in a role's definition. So three
  people who share two rights are worth a role (6 become 5), and two people are not (4 stay 4).
- No permission implies another, so `write` doesn't include `read`. Names are compared exactly as they
  were loaded.
- Only an administrator adopts a role or approves a near miss. Any team lead may name, split or reject
  any proposal.
- A near miss is off by one right, or by up to a fifth of the role if that's more.
- Loading only adds. If a right is loaded twice, the later end date wins, and one that a role already
  gives for as long isn't added. To shorten a right, revoke it and load it again.
- A new name can't have a control character, or any kind of space at its ends. A person's can't have a
  slash, or a part between backslashes or semicolons that's `.` or `..`, as `.\admin` has.
- A person's name belongs to one company. A load that uses it for another is refused whole.
- A grant that has ended stays on record and counts as an assignment, but no role is built from it.
- A membership ends with the first of the role's rights to end for that person. Grants that outlast it
  stay as they are. Someone joins only if that lowers their own number of assignments.
- Roles may overlap, and a right held through one counts toward joining another.
- Proposals are worked out again for each request, so `if_all_adopted` is a forecast: the list may
  change after each decision.
- Named proposals come first, in the order that they were named, and keep the people that they had.
  One that no longer saves anything isn't proposed, but keeps its name until that's withdrawn.
- A named proposal takes in others who fit, unless a later proposal could then save nothing, in all or
  for that person. A grant that two proposals could replace counts for the one that's listed first.
- No two roles or named proposals share a name, ignoring case.
- A split counts as rejecting the whole. Rights that are in no part go back to the remainder. It's
  refused if a part would save nothing, or is already named, adopted or rejected.
- A rejection can't be undone. The search prefers what saves more, so the next proposal is often the
  rejected bundle less one right.
- Adopting converts the proposal's members, and nobody else. When others come to fit a role, it's
  listed among the proposals again, and adopting that adds them.
- A role's rights and name are fixed. It stays until it's dissolved, even with no members, and may
  then be proposed again.
- Revoking a right takes the person out of any role that gives it, and they keep its other rights as
  grants. They may then be offered as a near miss, which an administrator can decline.
- Near misses are offered for adopted roles only. An addition ends with the first of the role's rights
  that the person has, and is offered only if joining would replace two of their grants. A removal is
  all of a member's grants that are in force and in none of their roles.
- A near miss that was declined isn't offered again unchanged.
- Whoever adds an account chooses its first password, so its holder should change that.
