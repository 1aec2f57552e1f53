// The administrator gives members their roles.
import error
import json { Json }
import server/http { Request, Response, Staff }
import server/verbs { Verbs }
import /src/roles { Role }
import /src/state { database }

pub fn add_routes(edit router: http.Router<Text>) {
  router.read("GET /staff", list)
  router.write("PUT /staff/:name", appoint)
  router.write("DELETE /staff/:name", dismiss)
}

data Appointment is Json { role: Role }
data StaffMember is Json { name: Text, role: Role }
data StaffList is Json { staff: List<StaffMember> }

fn list(_: Staff<Text>) -> StaffList {
  appointed = database.state().staff.all().to_list()
  accounts = database.members()
  staff = appointed.map(((id, role)) => {
    member = accounts.get(id) else panic("accounts are never removed")
    StaffMember { name: member.name, role }
  })

  StaffList { staff }
}

fn appoint(admin: Staff<Text>, request: Request, name: Str, appointment: Appointment) -> Response {
  database.write(request, admin, (state, tx) => {
    member = error.found(tx.members.by_name(name))
    state.staff.put(member.id, appointment.role)
    http.json_of(200, StaffMember { name: member.name, role: appointment.role })
  })
}

fn dismiss(admin: Staff<Text>, request: Request, name: Str) -> Response {
  database.write(request, admin, (state, tx) => {
    member = error.found(tx.members.by_name(name))
    state.staff.remove(member.id)
    tx.withhold_stored_responses(member.id)
    http.empty(204)
  })
}
