// How many games a member may host and play in. `State.rules` keeps both quotas, and refuses a
// request that would break one with its message.
part of state

const max_hosted_games = 20
const max_joined_games = 100

const hosts_too_many: Literal = "You host too many games."
const plays_in_too_many: Literal = "You play in too many games."

fn State.is_within_hosting_quota(self, member: Str) -> Bool {
  @games.count_by(it => it.host, member) <= max_hosted_games
}

// Whether the member would still be within their quota in that many `more` games.
pub fn State.is_within_playing_quota(self, member: Str, more: Int) -> Bool {
  @games.count_by(it => it.player, member) + more <= max_joined_games
}

// The rules run last, but a join has to be refused for its quota before it is for its invitation.
// So it calls this first.
pub fn State.check_may_join_another(self, member: Str) {
  if not @is_within_playing_quota(member, more: 1) { fail error.conflict("{plays_in_too_many}") }
}
