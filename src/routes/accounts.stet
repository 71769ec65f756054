// Accounts. Nobody joins by themselves: the network lead adds each technician.
import json { Json }
import server/account
import server/http { Anyone, NoLimit, Request, Response, SignedIn, Staff }
import server/members { Member }
import server/saved_state { Tx }
import server/verbs { Verbs }
import ../state { database, lead_role }

// The name of whoever is making this change.
pub fn author(tx: Tx) -> Text {
  member = tx.members.get(tx.user_id) else panic("a change checks that its caller is a member")
  member.name
}

// A new lead's role is above everyone's, since one can only remove those with a lower role.
pub fn add_lead_from_env() {
  highest = database.members().list().items.map(member => member.role).max()
  role = highest.map(it => it + 1) else lead_role
  members.add_admin_from_env("LEAD_NAME", "LEAD_PASSWORD", database, role)
}

pub fn add_routes(edit router: http.Router<Text>) {
  router.write("POST /logout", log_out)
  router.read("GET /technicians", list_technicians)
  router.write("DELETE /technicians/:id", remove_technician)

  // These hash a password, so they get a longer time limit.
  router.with(members.slow, group => {
    group.write("POST /login", log_in)
    group.write("POST /password", change_password)
    group.write("POST /technicians", add_technician)
  })
}

// server/members limits guessing itself.
fn log_in(_: Anyone<NoLimit>, request: Request) -> Response {
  members.log_in_by_name(request, database)
}

fn log_out(caller: SignedIn<Text>, request: Request) -> Response {
  members.log_out(request, caller, database)
}

data PasswordChange is Json { password: account.Password, new_password: account.Password }

fn change_password(caller: SignedIn<Text>, request: Request, sent: PasswordChange) -> Response {
  members.new_password(request, caller, sent.password, sent.new_password, database, (_, member) => {
    http.json_of(200, member)
  })
}

data NewTechnician is Json { name: Text, password: Text }

fn add_technician(lead: Staff<Text>, request: Request, sent: NewTechnician) -> Response {
  hash = members.hash_password(sent.password, database)
  database.write(request, lead, (_, tx) => {
    http.json_of(201, members.add_account(edit tx, sent.name, hash, database).to_member())
  })
}

data Technicians is Json { technicians: List<Member> }

// Earlier leads are listed too, after the technicians.
fn list_technicians(lead: Staff<Text>) -> Technicians {
  outranked = database.members().list().items.filter(member => member.role < lead.role)
  Technicians { technicians: outranked.sorted_by(member => member.role) }
}

// Their edits and measurements stay in the plan.
fn remove_technician(lead: Staff<Text>, request: Request, id: Str) -> Response {
  database.write(request, lead, (_, tx) => {
    members.remove_account(edit tx, id, members.as_staff(lead), database)
    http.empty(204)
  })
}
