# Notes

## Open questions
- **What counts as an assignment?** Here it's a direct grant, a membership of a role, or a right in
  a role's definition. So three people who share two rights are worth a role (6 become 5), and two
  people are not (4 stay 4).
- **Does one permission imply another?** Not here. The two companies may use different words, so
  `write` doesn't include `read`, and names are compared exactly as they were loaded.
- **Who approves a near miss, and who adopts?** An administrator does both. Any team lead may name,
  split or reject any proposal, since a bundle can cut across teams and companies.
- **How near is a near miss?** It's off by one right, or by up to a fifth of the role if that's more.

## Rules that must always hold
1. Adopting or dissolving a role never changes what anyone can do, or until when.
2. A role is proposed only if it reduces the total number of assignments.
3. A bundle that was rejected is never proposed again unchanged.
4. Nobody gains or loses a right unless an administrator loads it, revokes it or approves that exact
   near miss.
5. Only people who were given an account can see who holds what.
6. A change that was acknowledged survives a crash, and none is left half done.
