# Notes

## Rules that must always hold
1. Adopting or dissolving a role never changes what anyone can do, or until when.
2. A role is proposed only if it reduces the total number of assignments.
3. A rejection, or a split, rules out that exact bundle for good, and no other. If every listed proposal
   were adopted, no other bundle of two or more rights would still be held by three or more people as
   direct grants in force, with each person's all ending on the same day or all having no end.
4. Nobody gains or loses a right unless an administrator loads it, revokes it, or approves that exact
   near miss or change to a role. A change alters no role until it's approved, and then gives and takes
   exactly what was shown with its fingerprint, end dates included.
5. Only people who were given an account can see who holds what.
6. A request is carried out whole or not at all, even if the server crashes. One that was acknowledged
   is kept, and one that's refused leaves every role, person, history and waiting change as it was.
7. Only a later owner can remove an owner, so one always remains.
8. A split's answer agrees with the list of proposals straight afterward, unless something else changes
   meanwhile.
9. No new name of a person, company, repository, permission or role has U+00AD, U+200B, U+200E, U+200F,
   U+202A to U+202E, U+2060 to U+2069 or U+FEFF, or begins or ends with U+200C or U+200D.

## Other rules

### Names
- A person's new name can't have a slash, or a part between backslashes or semicolons that's `.` or `..`,
  as `.\admin` has.
- A name that's ruled out stays wherever it's saved already, and a proposal that has one keeps it as a
  role. No request can give it again, even to load a right for that person or to add them to a role.
- A waiting change that was saved with such a name gets 400 on showing and approving, even if the name is
  of someone who is known already. It can be listed and dropped, and asked for again.
- A person's name belongs to one company. A load that uses it for another is refused.
- A name that's loaded again after a removal is the same person, even at the other company. They share
  one history, and a near miss stays declined if the company is the same.
- No two roles or named proposals share a name, ignoring case.

### Grants
- No permission implies another, so `write` doesn't include `read`.
- Loading only adds. If a right is loaded twice, the later end date wins, and one that a role already
  gives for as long isn't added. To shorten a right, revoke it and load it again.
- A grant that has ended stays on record, and counts as an assignment and toward the quota, but no role
  is built from it. `effective` lists rights that have ended, with an `until` in the past.
- Revoking a right takes the person out of any role that gives it, and they keep its other rights as
  grants. They may then be offered as a near miss.

### Proposals
- Proposals are worked out again for each request, so `if_all_adopted` is a forecast: the list may
  change after each decision.
- For rule 3, a dated grant and one with no end don't end together. A membership can't replace the
  grant that outlasts it, so a role of those two would save nothing and break rule 2.
- Rule 3 adopts the proposals in the list's order. In another order, an overlapping role may no longer
  be worth joining, and leave a few shared grants. The rule then holds of the new list.
- Named proposals come first, in the order that they were named, and keep the people that they had.
  One that no longer saves anything isn't proposed, but keeps its name until that's withdrawn.
- A named proposal takes in others who fit, unless a later proposal could then save nothing, in all or
  for that person. A grant that two proposals could replace counts for the one that's listed first.
- A split counts as rejecting the whole. Rights that are in no part go back to the remainder. It's
  refused if the list of proposals wouldn't then have a part, or if one is already named, adopted or
  rejected.
- A lead may make any number of rejections. The search prefers what saves more, so the next proposal is
  often the rejected bundle less one right.

### Roles and near misses
- Adopting converts the proposal's members, and nobody else. When others come to fit a role, it's
  listed among the proposals again, and adopting that adds them.
- When someone joins by an adoption or a near miss, their membership ends with the first of the role's
  rights to end for them. Grants that outlast it stay as they are. They join only if that lowers their
  own number of assignments.
- Roles may overlap, and a right held through one counts toward joining another.
- A role stays until it's dissolved, even with no members, and may then be proposed again.
- A near miss is off by one right, or by up to a fifth of the role if that's more.
- Near misses are offered for adopted roles only. An addition ends with the first of the role's rights
  that the person has, and is offered only if joining would replace two of their grants. A removal is
  all of a member's grants that are in force and in none of their roles.
- A near miss that was declined isn't offered again unchanged, for that role or any other.

### Changes to a role
- A role's rights and name are altered only by an approved change, which then makes the approver the `by`
  of its decision. Its waiting changes follow it to its new id, and the old bundle isn't rejected.
- Members hold the role's rights until their membership ends. One that has ended counts like any
  other, so it gains and loses rights with its past date.
- Adding someone sets their membership's end to `until`, or to no end, even if they're a member
  already. Someone unknown is created, in `company`.
- Members' direct grants of the role's rights are replaced, unless they outlast the membership.
- Someone who is left with no rights stays on record.
- Each person's history gets their losses as `role_took`, and then their gains as `role_gave`, by the
  approver. A moved end date is in both.
- A change goes on waiting when its asker's account is removed, and a new account of the same name isn't
  the asker.
- Accounts have no share of the 200 waiting changes. One lead can fill the list, and nobody can then
  ask until some are approved or dropped.
- Roles don't count toward the quota, which counts each person's rights once. So approved changes can
  put people in any number of roles that overlap, or grow a role with no members.
- A fingerprint stands for the effects alone, so it stays good if just `saves` or the role's id moves.
- These are refused in this order, on asking, showing and approving, and ahead of `stale`. A waiting
  change that's refused stays listed, and works again if the reason goes away.
  1. 400: it has a bad name, asks for nothing, names a right or a person twice, or names over 500 of
     them in all.
  2. 409 `does_not_fit`: it adds a right that the role has, removes a right or a member that it hasn't,
     leaves fewer than two rights, has an `until` before today, or adds someone unknown without a
     `company`.
  3. 409 `decided`: the role would become another bundle that's named, adopted or rejected.
  4. 409 `name_taken`, and then `other_company`, as for a proposal's name and a load.
  5. 409 `over_quota`: it adds a right or a person and there wouldn't be room, or it's being asked
     while 200 changes wait, for all roles together.

### Approving several changes
- A list gets 400 if it's empty or too long, or has an id twice.
- Every change is first checked as if it were approved alone, as the request arrives. The first that
  couldn't be gets the refusal that it would get alone, even if those before it would make it possible.
- Each has its own entries in people's history. One that those before it have made impossible gets the
  usual refusal for that.
- A move between two roles that share a right can't be approved as one list, since the removal shows that
  right as lost.
- Someone unknown may be added by several changes in a list, though each showed them as new.
- Each change is answered with the id that its role has once all of them are made.

### Accounts
- Whoever adds an account chooses its first password, so its holder should change that, but doesn't
  have to. Until they do, whoever added it can sign in as them, even after being removed.
- Each new owner has a higher `role` in the reply to a login: 2, then 3, and so on. Earlier builds gave
  every owner 2, and which of those is the later goes by the machine's clock when each was made.
