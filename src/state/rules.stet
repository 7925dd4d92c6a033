// The rules that every change to the stored data has to pass.
part of state

pub State is saved_state.Stored {
  keeps_members = true

  // This runs after every change, whichever route or job made it. If a rule is broken, nothing is
  // saved. Test each one in rules.tests.
  fn rules(before: State, after: State, edit tx: Tx) {
    // A new table won't compile until it's listed here.
    State { games, trips, leavers, arrivals_last_run_at: _, standstill: _ } = after

    by_host = games.all_changes(before.games, (_, was, now) => match (was, now) {
      (none, some(game)) | (some(game), none) => game.setup.host == tx.user_id
      else => was?.setup == now?.setup
    })

    kept_by_host =
      tx.keeps_rule("only its host opens or ends a game, and its set-up never changes", by_host)
    proved require kept_by_host

    coins_balance = games.all_changes(before.games, (_, _, now) => now?.coins_balance() else true)
    tx.guard_rule("no coins are lost, or paid twice", coins_balance)

    goods_balance =
      games.all_changes(before.games, (_, was, now) => now?.goods_balance(was) else true)
    tx.guard_rule("no goods are lost, or delivered twice", goods_balance)

    leaves_self = leavers.all_changes(before.leavers, (member, _, _) => member == tx.user_id)
    kept_leaves_self = tx.keeps_rule("only a member makes themselves a leaver", leaves_self)
    proved require kept_leaves_self

    // Whoever runs a game past the time when a member left takes them out of it.
    spends_own = games.all_changes(before.games, (_, was, now) => match (was, now) {
      (some(earlier), some(game)) => game.takes_only_from(tx.user_id, before.leavers, earlier)
      else => true
    })

    kept_spends_own = tx.keeps_rule("only a merchant spends their own coins and goods", spends_own)
    proved require kept_spends_own

    stops_kept = games.all_changes(before.games, (_, was, now) => match (was, now) {
      (some(earlier), some(game)) => game.keeps_stops(earlier)
      else => true
    })

    tx.guard_rule("a caravan that's stopped never sets out again", stops_kept)

    invited = games.all_changes(before.games, (_, was, now) => match (was, now) {
      (some(earlier), some(game)) => game.invitations_balance(earlier)
      else => true
    })

    tx.guard_rule("an invitation admits one merchant, once", invited)

    // A trip's owner decides who can read it.
    filed_once = trips.all_changes(before.trips, ((_, owner, _), was, now) => {
      now is none or (was is none and now?.owner == owner)
    })

    tx.guard_rule("a trip is filed under its owner, and never edited", filed_once)

    // A request may break a quota. The message makes that a 409, and not a 500.
    tx.guard_rule(
      "a member hosts at most 20 games",
      after.is_within_hosting_quota(tx.user_id),
      message: hosts_too_many,
    )

    tx.guard_rule(
      "a member plays in at most 100 games",
      after.is_within_playing_quota(tx.user_id, more: 0),
      message: plays_in_too_many,
    )
  }
}
