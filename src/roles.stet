// The jobs that people hold, and what each may do.

// The administrator's level in server/members. It lets them appoint anyone, even themselves, and
// gives no other power.
pub const admin_level = 1

pub type Role = laboratory | field_officer | agency_head

pub type Action =
  | see_records
  | set_up_bay
  | lay_out_bay
  | record_samples
  | sign
  | handle_emergencies
  | withdraw_emergencies

pub table may(role: Role, action: Action) -> Bool {
  _                              | :see_records          => true
  :agency_head                   | :set_up_bay           => true
  :field_officer                 | :lay_out_bay          => true
  :laboratory                    | :record_samples       => true
  :field_officer or :agency_head | :sign                 => true
  :field_officer or :agency_head | :handle_emergencies   => true
  :agency_head                   | :withdraw_emergencies => true
  _                              | _                     => false
}

// Who did something, and when.
pub data Stamp { member_id: Text, name: Text, at: Moment }
