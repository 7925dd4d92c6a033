// How many games a member may host and play in.
part of state

const max_hosted_games = 20
const max_joined_games = 100

// `rules` keeps this quota too, but only after a join that has otherwise worked.
pub fn State.may_join_another(self, member: Str) -> Bool {
  @games.count_by(it => it.player, member) < max_joined_games
}
