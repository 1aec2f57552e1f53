// The jobs that people hold.

// The administrator's level in server/members. They appoint staff, and have no other power.
pub const admin_level = 1

pub type Role = laboratory | field_officer | agency_head
