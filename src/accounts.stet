// The accounts of those who use the service. Nobody can sign up by themselves.
import error
import json { Json }
import server/account
import server/http { Anyone, Created, NoLimit, Reply, Request, Response, SignedIn, Staff }
import server/members
import server/verbs { Verbs }
import ./ranks { Rank, owner_rank, rank_of }
import ./state { database }

pub fn add_routes(edit router: http.Router<Text>) {
  router.write("POST /logout", log_out)
  router.read("GET /accounts", list)
  router.write("DELETE /accounts/:id", remove)

  // These hash a password, so they get a longer time limit.
  router.with(members.slow, group => {
    group.write("POST /login", log_in)
    group.write("POST /password", change_password)
    group.write("POST /accounts", add)
  })
}

// server/members limits the rate of these itself.
fn log_in(_: Anyone<NoLimit>, request: Request) -> Response {
  members.log_in_by_name(request, database)
}

fn log_out(caller: SignedIn<Text>, request: Request) -> Response {
  members.log_out(request, caller, database)
}

data NewPassword is Json { old_password: account.Password, password: account.Password }

fn change_password(caller: SignedIn<Text>, request: Request, new: NewPassword) -> Response {
  members.new_password(request, caller, new.old_password, new.password, database, (_, member) => {
    http.json_of(200, account_view(member))
  })
}

data AccountView is Json { id: Text, name: Text, rank: Rank }
data Accounts is Json { accounts: List<AccountView> }

fn account_view(member: members.Member) -> AccountView {
  AccountView { id: member.id, name: member.name, rank: rank_of(member.role) }
}

// Makes the owner whom the environment names, unless that name has been used. Their role is above
// every other, and so records that they came later, whatever the clock says.
pub fn add_owner() {
  highest = database.members().list().items.map(member => member.role).max() else 0
  members.add_admin_from_env("OWNER_NAME", "OWNER_PASSWORD", database, max(highest + 1, owner_rank))
}

fn list(_: Staff<Text>) -> Accounts {
  Accounts { accounts: database.members().list().items.map(member => account_view(member)) }
}

data NewAccount is Json { name: Text, password: Text, rank: Rank }

fn add(caller: Staff<Text>, request: Request, new: NewAccount) -> Response {
  // Otherwise someone who is about to be removed could leave themselves a second account as good.
  if new.rank.number >= rank_of(caller.role).number {
    fail error.forbidden("you can only add an account that ranks below yours", code: "outranked")
  }

  password = members.hash_password(new.password, database)
  database.write(request, caller, (_, tx) => {
    member = members.add_account(edit tx, new.name, password, database)
    members.set_role(edit tx, member.id, new.rank.number, members.as_staff(caller), database)
    Created(AccountView { id: member.id, name: member.name, rank: new.rank }).respond()
  })
}

// A higher role may remove a lower, but earlier builds gave all their owners the same one. Among
// those, the order of the accounts says who came later.
fn is_later_of_equal_owners(accounts: [members.Member], caller: Str, target: Str) -> Bool {
  // An owner remains, and whoever is removed has no higher a role than theirs.
  claim if result {
    caller != target
      and accounts.any(each => each.id == caller and each.role == owner_rank)
      and accounts.any(each => each.id == target and each.role == owner_rank)
  }

  ids = accounts.filter(each => each.role == owner_rank).map(each => copy each.id)
  ids.find(caller) is some(own) and ids.find(target) is some(other) and own > other
}

fn remove(caller: Staff<Text>, request: Request, id: Str) -> Response {
  database.write(request, caller, (_, tx) => {
    permission = if is_later_of_equal_owners(tx.members.list().items, tx.user_id, id) {
      members.allowed_by_app()
    } else {
      members.as_staff(caller)
    }

    members.remove_account(edit tx, id, permission, database)
    http.empty(204)
  })
}
