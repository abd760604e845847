// Who may do what. Anyone can join, but can do nothing until an admin gives them a role.
import error
import json { Json }
import ./names { Name }
import ./state { State }

// The rank that server/members gives to the admin who is named in the settings.
pub const admin_rank = 1

pub type Role = officer | producer(Name) | station(Name)
pub Role is Json

pub type Action = read_lists | change_lists(Text) | use_logs(Text) | use_returns

pub fn may(role: Role?, action: Action) -> Bool {
  // The routes and the store's rules both ask this, so only these claims would notice a slip in it.
  claim if action is :change_lists(producer) {
    result == (role is some(:officer) or (role is some(:producer(own)) and own == producer))
  }

  claim if action is :use_logs(station) {
    result == (role is some(:officer) or (role is some(:station(own)) and own == station))
  }

  claim if action is :use_returns { result == (role is some(:officer)) }
  claim if action is :read_lists { result == (role is not none) }

  held = role else return false
  held is :officer or match action {
    :read_lists => true
    :change_lists(producer) => held is :producer(own) and own == producer
    :use_logs(station) => held is :station(own) and own == station
    :use_returns => false
  }
}

pub fn permit(state: State, member: Str, action: Action) {
  if not may(state.roles.get(member), action) {
    fail error.forbidden("Your role doesn't allow that.", code: "not_allowed")
  }
}
