// The administrator gives members their roles.
import error
import json { Json }
import server/http { Request, Response, Staff }
import server/members
import server/saved_state { Draft }
import server/verbs { Verbs }
import /src/roles { Role, admin_level }
import /src/state { database }

pub fn add_routes(edit router: http.Router<Text>) {
  router.read("GET /staff", list)
  router.write("PUT /staff/:name", appoint)
  router.write("DELETE /staff/:name", dismiss)
}

// If ADMIN_NAME is a new name, this adds that administrator. In the same change, every earlier one
// becomes an ordinary member.
pub fn install_administrator() {
  members.add_admin_from_env_with(
    "ADMIN_NAME",
    "ADMIN_PASSWORD",
    database,
    role: admin_level,
    (Draft { tx, .. }, new) => {
      for member in tx.members.list().items {
        if member.role >= admin_level and member.id != new.id {
          members.set_role(edit tx, member.id, 0, members.allowed_by_app(), database)
        }
      }
    },
  )
}

data Appointment is Json { role: Role }
data StaffMember is Json { name: Text, role: Role }
data StaffList is Json { staff: List<StaffMember> }

fn list(_: Staff<Text>) -> StaffList {
  appointed = database.state().staff.all().to_list()
  accounts = database.members()
  staff = appointed.map(((id, role)) => {
    member = accounts.get(id) else panic("accounts are never removed")
    StaffMember { name: member.name, role }
  })

  StaffList { staff }
}

fn appoint(admin: Staff<Text>, request: Request, name: Str, appointment: Appointment) -> Response {
  database.write(request, admin, (state, tx) => {
    member = error.found(tx.members.by_name(name))
    state.staff.put(member.id, appointment.role)
    http.json_of(200, StaffMember { name: member.name, role: appointment.role })
  })
}

fn dismiss(admin: Staff<Text>, request: Request, name: Str) -> Response {
  database.write(request, admin, (state, tx) => {
    member = error.found(tx.members.by_name(name))
    state.staff.remove(member.id)
    tx.withhold_stored_responses(member.id)
    http.empty(204)
  })
}
