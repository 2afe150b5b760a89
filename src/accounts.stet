// The staff's accounts. Nobody signs up by themselves.
import json { Json }
import server/account { Password }
import server/http { Anyone, Created, NoLimit, Reply, Request, Response }
import server/members
import server/verbs { Verbs }
import ./access { Employee, Manager, Role }
import ./paging { Page }
import ./state { database }

pub fn add_routes(edit router: http.Router<Text>) {
  router.write("POST /logout", log_out)
  router.read("GET /staff", list)
  router.write("DELETE /staff/:id", remove)

  // These hash a password, so they get a longer time limit.
  router.with(members.slow, group => {
    group.write("POST /login", log_in)
    group.write("POST /password", change_password)
    group.write("POST /staff", add)
  })
}

// server/members limits the rate of this itself.
fn log_in(_: Anyone<NoLimit>, request: Request) -> Response {
  members.log_in(
    request,
    members.login_in(request, "name"),
    database,
    (_, member) => http.json_of(200, view(member)),
  )
}

fn log_out(caller: Employee, request: Request) -> Response {
  members.log_out(request, caller, database)
}

data PasswordChange is Json { old_password: Password, new_password: Password }

fn change_password(caller: Employee, request: Request, change: PasswordChange) -> Response {
  members.new_password(
    request,
    caller,
    change.old_password,
    change.new_password,
    database,
    (_, member) => http.json_of(200, view(member)),
  )
}

data PersonView is Json { id: Text, name: Text, role: Role }

fn view(member: members.Member) -> PersonView {
  role = Role.all.first_where(role => role.rank == member.role)
    else panic("every member has a role's rank")
  PersonView { id: member.id, name: member.name, role }
}

fn list(_: Manager, wanted: paging.Wanted) -> Page<PersonView> {
  page = database.members().list(wanted.from, wanted.limit)
  Page { items: page.items.map(member => view(member)), next: page.next }
}

data NewPerson is Json { name: Text, password: Text, role: Role }

// The library refuses to give a role above the caller's own.
fn add(caller: Manager, request: Request, new: NewPerson) -> Response {
  hash = members.hash_password(new.password, database)
  database.write(request, caller, (_, tx) => {
    member = members.add_account(edit tx, new.name, hash, database)
    members.set_role(edit tx, member.id, new.role.rank, members.as_staff(caller), database)
    Created(PersonView { id: member.id, name: member.name, role: new.role }).respond()
  })
}

// The library refuses unless the caller outranks this person.
fn remove(caller: Manager, request: Request, id: Str) -> Response {
  database.write(request, caller, (_, tx) => {
    members.remove_account(edit tx, id, members.as_staff(caller), database)
    http.empty(204)
  })
}
