stet 55 sha384:26ddffcae810c9e652173bd82c143449b901fbec22662ef3d37be99e9c436ea6b13803723d2f2c6d0cbd96cded67af8a

// All that this program may access. If its code needs more, stet check says what to add.
limits src/main.stet
  may listen on ($HOST or 127.0.0.1):($PORT or 8080)
  may read $BACKUP_SENT
  // `including` lets an operator link a subfolder to another disk, which they name in MORE_DATA.
  may edit ($DATA or data) including $MORE_DATA

  // These tell of what happens far from a player's home, so they're only for the job and the rules.
  only src/state may use src/game.Game.next_arrival_at, src/game.Game.is_behind, src/game.Game.run_arrivals
  only src/state may use src/game.Game.coins_balance, src/game.Game.goods_balance, src/game.Game.takes_only_from

  // It would remove a member without noting when they left.
  nobody may use members.delete_account

  // Only the host's list shows a code.
  only src/hosting may use src/game.Game.unused_invitations
