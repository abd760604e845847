// Who may do what. Anyone can join, but can do nothing until an admin gives them a role.
import json { Json }
import ./music { Label }
import ./names { Name }
import ./refusals
import ./societies { Society }
import ./state { State }

// The rank that server/members gives to the admin who is named in the settings.
pub const admin_rank = 1

// A society's name is kept as the admin sent it.
pub type Role = officer | producer(Name) | station(Name) | society(Label)
pub Role is Json

pub type Action =
  | read_lists
  | change_lists(Text)
  | use_logs(Text)
  | use_returns
  | use_aliases
  | list_filings
  | read_filed_statement(Society)

pub fn may(role: Role?, action: Action) -> Bool {
  // The routes and the store's rules both ask this, so only these claims would notice a slip in it.
  claim if action is :change_lists(producer) {
    result == (role is some(:officer) or (role is some(:producer(own)) and own == producer))
  }

  claim if action is :use_logs(station) {
    result == (role is some(:officer) or (role is some(:station(own)) and own == station))
  }

  claim if action is :use_returns | :use_aliases { result == (role is some(:officer)) }
  claim if action is :read_lists {
    result == (role is some(:officer) | some(:producer(_)) | some(:station(_)))
  }

  claim if action is :list_filings { result == (role is some(:officer) | some(:society(_))) }
  claim if action is :read_filed_statement(society) {
    result
      == (role is some(:officer) or (role is some(:society(own)) and Society.named(own) == society))
  }

  held = role else return false
  held is :officer or match action {
    :read_lists => held is :producer(_) | :station(_)
    :change_lists(producer) => held is :producer(own) and own == producer
    :use_logs(station) => held is :station(own) and own == station
    :use_returns | :use_aliases => false
    :list_filings => held is :society(_)
    :read_filed_statement(society) => held is :society(own) and Society.named(own) == society
  }
}

pub fn permit(state: State, member: Str, action: Action) {
  if not may(state.roles.get(member), action) { fail refusals.not_allowed() }
}
