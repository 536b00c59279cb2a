// The accounts of those who use the service. Nobody can sign up by themselves.
import error
import json { Json }
import server/account
import server/http { Anyone, Created, NoLimit, Reply, Request, Response, SignedIn, Staff }
import server/members
import server/verbs { Verbs }
import ./state { administrator_rank, database, owner_rank }

pub fn add_routes(edit router: http.Router<Text>) {
  router.write("POST /logout", log_out)
  router.read("GET /accounts", list)
  router.write("DELETE /accounts/:id", remove)

  // These hash a password, so they get a longer time limit.
  router.with(members.slow, group => {
    group.write("POST /login", log_in)
    group.write("POST /password", change_password)
    group.write("POST /accounts", add)
  })
}

// server/members limits the rate of these itself.
fn log_in(_: Anyone<NoLimit>, request: Request) -> Response {
  members.log_in_by_name(request, database)
}

fn log_out(caller: SignedIn<Text>, request: Request) -> Response {
  members.log_out(request, caller, database)
}

data NewPassword is Json { old_password: account.Password, password: account.Password }

fn change_password(caller: SignedIn<Text>, request: Request, new: NewPassword) -> Response {
  members.new_password(request, caller, new.old_password, new.password, database, (_, member) => {
    http.json_of(200, account_view(member))
  })
}

table Rank      | number: Int {
  lead          | 0
  administrator | administrator_rank
  owner         | owner_rank
}

data AccountView is Json { id: Text, name: Text, rank: Rank }
data Accounts is Json { accounts: List<AccountView> }

fn account_view(member: members.Member) -> AccountView {
  rank = Rank.all.first_where(rank => rank.number == member.role) else panic("a role is a Rank's")
  AccountView { id: member.id, name: member.name, rank }
}

fn list(_: Staff<Text>) -> Accounts {
  Accounts { accounts: database.members().list().items.map(member => account_view(member)) }
}

data NewAccount is Json { name: Text, password: Text, rank: Rank }

fn add(caller: Staff<Text>, request: Request, new: NewAccount) -> Response {
  // Otherwise someone who is about to be removed could leave themselves a second account as good.
  if new.rank.number >= caller.role {
    fail error.forbidden("you can only add an account that ranks below yours", code: "outranked")
  }

  password = members.hash_password(new.password, database)
  database.write(request, caller, (_, tx) => {
    member = members.add_account(edit tx, new.name, password, database)
    members.set_role(edit tx, member.id, new.rank.number, members.as_staff(caller), database)
    Created(AccountView { id: member.id, name: member.name, rank: new.rank }).respond()
  })
}

fn remove(caller: Staff<Text>, request: Request, id: Str) -> Response {
  database.write(request, caller, (_, tx) => {
    members.remove_account(edit tx, id, members.as_staff(caller), database)
    http.empty(204)
  })
}
