# Roles From Tangled Grants

When two software companies merge, they have thousands of one-off grants to code repositories, and no
roles in common. This HTTP service finds the sets of rights that many people share, and turns them into
roles without changing what anyone can do.

Administrators load who holds what, and the service proposes roles. Team leads name, split or reject
those proposals, and an administrator adopts the ones that have a name. Later, anyone with an account can
ask for a change to a role's rights, members or name, and an administrator approves it.

The service uses these terms:
- A *right* is a permission on a repository, such as `write` on `acme/api`.
- A *grant* gives one right directly to one person. It may have a last day.
- A *bundle* is a set of rights. A *proposal* is a bundle that the service suggests, and it becomes a
  *role* when it's adopted. The role's members then hold its rights in place of their grants.
- An *assignment* is a grant, a membership of a role, or a right in a role's definition. A role is
  proposed only if it *saves* assignments. So three people who share two rights are worth a role, since 6
  assignments become 5, but two people are not, since 4 stay 4.
- A *near miss* is someone who lacks a few of a role's rights, or a member who has a few grants besides.
  The service offers to add or remove those, and nothing changes until an administrator approves.

## Running it

Build the service, and start it with a name and a password for its owner:

    stet build
    OWNER_NAME=olga OWNER_PASSWORD='a long password' tmp/main

It makes the owner's account on the first start, listens on 127.0.0.1:8080 and keeps its data in `data/`.
Set `HOST`, `PORT` or `DATA` to change those. Then run this example in another shell. It needs bash, curl
and jq.

```sh
token=$(curl -s 127.0.0.1:8080/login --json '{"name":"olga","password":"a long password"}' | jq -r .token)
api() { route=$1; shift; curl -s "127.0.0.1:8080$route" -H "Authorization: Bearer $token" "$@" | jq -c; }

# Five people can write to three repositories. Flo has two of them, until the end of 2030.
jq -n '{company: "Acme", grants: [
  {person: ("ann", "bo", "cy", "di", "ed"), repository: ("acme/api", "acme/web", "acme/docs"), permission: "write"},
  {person: "flo", repository: ("acme/api", "acme/web"), permission: "write", until: "2030-12-31"}
]}' | api /grants --json @-

# There are 17 assignments, and one role would make them 10. Name that role, and adopt it.
api /proposals
id=$(api /proposals | jq -r '.proposals[0].id')
api /proposals/$id/name -X PUT --json '{"name":"Web team"}'
api /proposals/$id/adopt -X POST   # This prints {"joined":5,"saved":7}.

# Flo is a near miss. She joins the role if she's given acme/docs until the end of 2030.
api /roles/$id/near-misses
offer=$(api /roles/$id/near-misses | jq -r '.near_misses[0].id')
api /roles/$id/near-misses/$offer/approve -X POST
api /people/flo

# The team has a new repository. See who would gain and lose what, and then approve just that.
change=$(api /roles/$id/changes --json '{"add_rights":[{"repository":"acme/ci","permission":"write"}]}')
jq -c '.effects[]' <<<"$change"
id=$(jq '{fingerprint}' <<<"$change" | api /changes/$(jq -r .id <<<"$change")/approve --json @- | jq -r .role)

# Dissolving the role gives everyone its rights as grants.
api /roles/$id -X DELETE
api /people/ann
```

**Put the company in each repository's name,** as the example does. If the two companies' repositories
share a name, they're taken for one, and people from both may be put in the same role.

### Replacing an owner
1. Start the service with a new `OWNER_NAME` and `OWNER_PASSWORD`. The name has to be one that no account
   has, and that no owner has had. Otherwise nobody is made.
2. Sign in as the new owner, find the old one's `id` in `GET /accounts`, and `DELETE /accounts/:id`. That
   ends their sessions, and a start with their name doesn't bring them back.
3. Look through the other accounts. The old owner chose the first password of any that they added.

An owner can remove any owner who was made earlier, but not a later one or themselves. No request adds an
owner.

## Routes

A right is written `{repository, permission}`. `until` is the last day of a grant or a membership, in UTC,
and null means no end. A bundle has the same id as a proposal and as a role, so a role's id changes with
its rights.

| Route | Who | What it does |
|-|-|-|
| `POST /grants` | administrator | Adds `{company, grants: [{person, repository, permission, until?}]}`, up to 4 MiB at a time |
| `GET /people`, `/people/:name` | anyone signed in | Everyone, or one person's effective rights, grants and roles |
| `GET /people/:name/history` | anyone signed in | What they gained or lost, by whose hand and why |
| `POST /people/:name/revoke` | administrator | Takes away the right in the body |
| `DELETE /people/:name` | administrator | Removes someone, with all their rights |
| `GET /proposals`, `/proposals/:id` | anyone signed in | The proposals and what they save, or one with its members |
| `PUT /proposals/:id/name` | anyone signed in | Gives it a `{name}`. `DELETE` withdraws the name |
| `POST /proposals/:id/split` | anyone signed in | Replaces it by up to 100 `{parts: [{name, rights}]}`, and answers with them as they'll be listed |
| `POST /proposals/:id/reject` | anyone signed in | Rejects that bundle for good |
| `POST /proposals/:id/adopt` | administrator | Converts a named proposal's members to the role |
| `GET /decisions` | anyone signed in | Each bundle that's named, adopted or rejected, and by whom |
| `GET /roles`, `/roles/:id` | anyone signed in | The adopted roles, or one with its members |
| `DELETE /roles/:id` | administrator | Dissolves it into grants again, and drops its waiting changes |
| `GET /roles/:id/near-misses` | anyone signed in | The additions and removals on offer |
| `POST /roles/:id/near-misses/:offer/approve`, `/decline` | administrator | Makes that change, or stops offering it |
| `POST /roles/:id/changes` | anyone signed in | Asks for any of `{add_rights, remove_rights, add_people: [{person, until?, company?}], remove_people, name}`, and shows it as the next route does |
| `GET /changes/:id` | anyone signed in | `{id, role, by, request, effects, saves, fingerprint}`, worked out afresh |
| `GET /changes` | anyone signed in | The waiting changes, oldest first |
| `POST /changes/:id/approve` | administrator | Makes it and answers `{role}`, or 409 `stale` if the effects aren't those of the `{fingerprint}` |
| `POST /changes/approve` | administrator | Makes 1 to 50 `{changes: [{id, fingerprint}]}` in order, all or none, and answers `{approved: [{id, role}]}` |
| `DELETE /changes/:id` | administrator, or whoever asked | Drops it |
| `GET /accounts`, `POST /accounts`, `DELETE /accounts/:id` | administrator | Lists accounts, and adds `{name, password, rank}` or removes one, of a lower rank. The ranks are `lead`, `administrator` and `owner`. An owner can also remove an earlier owner |
| `POST /login`, `/logout`, `/password` | | Take `{name, password}`, nothing, and `{old_password, password}` |

Names are compared exactly, so a Latin `o` isn't a Cyrillic one, and `ë` as one character isn't `e` with a
combining mark. A new name gets 400 if it has a control character, any kind of space at either end, or one
of the invisible characters that NOTES.md lists, such as a byte order mark.

A change's `effects` has `{person, is_new, gains, loses}` for each person whose effective rights would
differ, in order of name. Those are all the rights that someone has, by a grant or through a role. The
`fingerprint` stands for the effects, so an approval can't apply to any others. `saves` is how far the total
of assignments would fall, and may be zero or negative. `request` is as it was sent, less any empty lists
and nulls. NOTES.md says what a change does, and when it's refused.

Changes can be approved together only if each still gives and takes just what it showed once those
before it are made. Adding a right and a member to one role doesn't, since neither shows the new member
gaining the new right. That gets 409 `stale`, so approve one, and then look at the other again. A
refusal's `field` is `changes[N]`, counting from 0.

A list that has a `next` is paged by `?from=NEXT&limit=N`. The limit is 1 to 1,000, and is 100 if it's left
out. An error is `{error, message}`, with a `field` if one is at fault. A write can be retried safely with
an `idempotency-key` header. If its reply was over 1 MiB, as a large change's is, the retry gets 409
`already_done`.

## Limits

- There's room for 10,000 people and 100,000 rights between them, which is called the quota. A load, a
  change or an approval that needs more is refused. A name can have up to 200 bytes.
- A request fails after 30 s, or after 20 s of CPU on a busy server. A split works the proposals out twice,
  and may take twice as long.
- With a full quota, working out the proposals usually takes from under a second to 3 s. Every bundle that
  was ever rejected adds a little to that. The slowest shape that's known is 1,000 people who all have the
  same 100 rights, with each grant ending on one of 50 days at random. That takes 3 to 4 s, or up to 24 s
  with the longest names.
- Other writes wait while a change or a list of changes is approved. A list may use 60 s of CPU, and the
  largest have taken 34 s and 1.1 GB.
- Dissolving a role, or changing its rights, can get 413 and alter nothing. That happens with 9,500 people
  in ten overlapping roles whose rights have the longest names.

## What's proved, and what's only tested

`stet prove --thorough` checks the proofs, which hold for every input. `stet test --thorough --scripts` runs
the tests, which try only some.

**These are proved for every route.** All but the first are also checked at each write.
- Every route requires signing in, apart from `/login` and the health check.
- Only an administrator changes what people hold, or adopts, changes or dissolves a role.
- Adopting a new role reduces the total number of assignments, counting the role's own rights. An
  approved change to a role needn't.
- A rejection, or an entry in someone's history, is never edited or removed.

**These are proved of the functions that the routes call.**
- Adopting or dissolving a role leaves every person with the same rights on every day.
- No bundle whose rejection is in the store is listed or shown as a proposal.
- Each proposal saves something. Once it's named, it can be adopted that day unless something has
  changed or its name is taken, and the total then falls by at least what it said.
- An adoption reports just how far the total fell.
- A load gives just its grants to just its people. Revoking takes just that right from just that
  person, and works whenever they have it. Removing someone touches nobody else.
- Approving a near miss gives or takes just the rights that were shown under its id, with the end dates
  shown for an addition, and touches nobody else.
- An offered addition has only rights of the role that the person lacks, and outlasts none of the
  role's rights that they have. An offered removal has no right that's in one of their roles.
- Approving a change to a role gives and takes just the effects that were shown with its fingerprint,
  end dates included, and leaves everyone else's rights as they were.
- So does each change in a list that's approved. However they combine, nobody gains or loses a day of a
  right that none of them showed.
- Asking for a change alters nothing but the list of waiting changes.
- A change to a role gives nobody a right that the role won't have, and takes none that another role
  or a direct grant still gives. A grant that the role replaced earlier is gone, and protects nothing.

**The proofs leave some things out.**
- A request that they say will work can still fail: for time, size or memory, on a disk fault, or by a
  check below. The 413 under Limits is such a case.
- They assume that the server library and its tables work as documented, and that different near
  misses or effects never have the same id or fingerprint. Those are 128 bits of SHA-256.
- That a handler passes its request to these functions and sends back their answer is only tested. So
  are reading and writing JSON, and working out today's date, ids and fingerprints.

**These are checked at each write,** which saves nothing if one fails.
- Each person's new history entries list just the rights that they gained or lost, with their end dates.
- People are members only of adopted roles, and changes wait only for those.
- Nothing is added beyond the room for people and rights.

**These are only tested.**
- The search finds good roles. It's greedy, so they needn't be the best possible.
- The people shown in a proposal are those who join, until the days shown.
- Proposals that are adopted in the list's order each save just what they say, and then leave no bundle
  that three people share and nobody rejected. Tests look for one of any size, in drawn histories of
  up to 16 rights.
- Named proposals come first, in the order that they were named, and keep their people.
- The search's shortcuts for large accounts give the same proposals as the plain way.
- Naming and splitting work as described. A split is refused for a part only if the list wouldn't have it,
  and answers as the list does.
- The right near misses are offered, and one can be approved until it has changed or been declined.
- A change does what it asked for: who is in the role afterward and until when, which grants are
  replaced, and what that saves. Tests compare those with a plain model, in drawn histories.
- The right changes are refused, and one can be approved while its effects stay the same. Waiting changes
  follow their role, and only an administrator or the asker can drop one.
- A list of changes is made in order, and is answered with its roles' ids. If it's refused, the refusal
  names the right place, and nothing is altered.
- The right names are refused. Whoever is loaded can be looked up, lose a right and be removed, even with
  a name that was saved before it was ruled out.
- Ids and fingerprints stay the same from one build to the next. Pages and retries work as described.
- Requests fit their time and memory at full size, for some shapes of grants. slow/ has more shapes, the
  slowest one and the slowest lists of changes, which are run by hand.
- Only a later owner can remove an owner, so one remains.
- Passwords and sessions work, and accounts are added and removed only by a higher rank. A team lead can
  call just the routes that are open to anyone signed in, and a guest learns nothing of who holds what,
  even from a refusal.
- Acknowledged changes to people, roles, decisions and waiting requests survive crashes and disk faults.
  None is left half done, even a list, and racing decisions or approvals don't mix.
