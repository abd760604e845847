// Who may do what. Anyone can join, but can do nothing until an admin gives them a role.
import json { Json }
import ./names { Name }

// The rank that server/members gives to the admin who is named in the settings.
pub const admin_rank = 1

pub type Role = officer | producer(Name) | station(Name)
pub Role is Json
