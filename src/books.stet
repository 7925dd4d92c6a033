// A game's books. Game's claims use the spec functions, and `State.rules` runs the others on each
// save.
part of game

// Whether each caravan is from its owner's home, and each merchant's coins and goods, at home and
// sent out, are what they began with and what their trips have gained.
spec fn Game.is_balanced(self) -> Bool {
  (every plan in @world.plans() {
    @merchants.get(plan.owner) is some(owner) and owner.home == plan.home
  })
    and every player, merchant in @merchants {
      every asset: Asset {
        began_with = if asset is :coins { @setup.starting_coins } else { 0 }
        merchant.has_at_home(asset) + @world.plans().sum(plan => plan.took(player, asset))
          == began_with + merchant.has_gained(asset)
      }
    }
}

proof fn others_keep_their_shares(plans: [Plan], leaver: Str) {
  claim every player: Text {
    every asset: Asset {
      player == leaver
        or plans.filter(plan => plan.owner != leaver).sum(plan => plan.took(player, asset))
          == plans.sum(plan => plan.took(player, asset))
    }
  }
}

// Whether what each merchant has gained since `was` is just what these trips' logs say.
spec fn Game.has_gained_by(self, was: Game, trips: [Trip]) -> Bool {
  every player, merchant in @merchants {
    every asset: Asset {
      merchant.has_gained(asset)
        == (was.merchants.get(player)?.has_gained(asset) else 0)
          + trips.sum(trip => trip.caravan.has_gained(player, asset))
    }
  }
}

// Whether each caravan has been unloaded once, for its owner, but for what it has taken out again,
// and nothing else has changed.
spec fn have_been_paid(
  merchants: Map<Text, Merchant>,
  was: Map<Text, Merchant>,
  caravans: [Caravan],
  out: [Plan],
  were_out: [Plan],
) -> Bool {
  (every player, _ in was { merchants.has(player) }) and every player, merchant in merchants {
    was.get(player) is some(earlier)
      and merchant.home == earlier.home
      and merchant.coins >= earlier.coins
      and (every good in 0..max_goods { merchant.warehouse[good] >= earlier.warehouse[good] })
      and (caravans.any(caravan => caravan.plan.owner == player)
        or (identical(merchant, earlier)
          and identical(
            out.filter(plan => plan.owner == player),
            were_out.filter(plan => plan.owner == player),
          )))
      and every asset: Asset {
        gain = caravans.sum(caravan => caravan.has_gained(player, asset))
        merchant.has_gained(asset) == earlier.has_gained(asset) + gain
          and merchant.has_at_home(asset) + out.sum(plan => plan.took(player, asset))
            == earlier.has_at_home(asset)
              + were_out.sum(plan => plan.took(player, asset))
              + caravans.sum(caravan => caravan.plan.took(player, asset))
              + gain
      }
  }
}

// Whether each trip that's `out` was already, or is the next for a caravan that's back.
spec fn are_old_or_repeated(out: [Plan], were_out: [Plan], back: [Caravan]) -> Bool {
  every plan in out {
    (any was in were_out { identical(plan, was) })
      or any caravan in back { plan.follows(caravan.plan) }
  }
}

// Whether each merchant's coins, at home and sent out, are what they began with and their profit.
pub fn Game.coins_balance(self) -> Bool {
  @merchants.all((player, merchant) => {
    out = @world.plans_of(player)
    out.size == merchant.caravans_out()
      and merchant.coins + out.sum(plan => Int(plan.purse))
        == @setup.starting_coins + merchant.profit
  })
}

// The units of each good that a player has, at home and sent out, and that no trade accounts for.
fn Game.unexplained_goods(self, player: Str) -> [Int; max_goods] {
  var units: [Int; max_goods] = [0; max_goods]
  merchant = @merchants.get(player) else return units
  out = @world.plans_of(player)
  for good in 0..max_goods {
    held = merchant.warehouse[good] + out.sum(plan => Int(plan.cargo[good]))
    units[good] = held - merchant.goods_gained[good]
  }

  units
}

// Whether each merchant's goods have changed only by their caravans' trades since `before`, which
// is none for a new game. It compares the two, because a game may be older than `goods_gained`.
pub fn Game.goods_balance(self, before: read Game?) -> Bool {
  @merchants.all((player, _) => {
    @unexplained_goods(player) == (before?.unexplained_goods(player) else [0; max_goods])
  })
}

// Whether the player has at least the coins and goods at home that they had `before`.
spec fn Game.has_kept(self, player: Str, before: Game) -> Bool {
  was = before.merchants.get(player) else return true
  now = @merchants.get(player) else return false
  now.coins >= was.coins
    and every good in 0..max_goods { now.warehouse[good] >= was.warehouse[good] }
}

pub spec fn Game.takes_only_from_leavers(
  self,
  leavers: store.Table<Text, Moment>,
  before: Game,
) -> Bool {
  every player, _ in before.merchants { leavers.has(player) or @has_kept(player, before) }
}

// Whether every merchant but `spender` and the `leavers` has at least the coins and goods that they
// had `before`.
pub fn Game.takes_only_from(
  self,
  spender: Str,
  leavers: store.Table<Text, Moment>,
  before: Game,
) -> Bool {
  claim result == every player, _ in before.merchants {
    player == spender or leavers.has(player) or @has_kept(player, before)
  }

  before.merchants.all((player, was) => {
    if player == spender or leavers.has(player) { return true }
    now = @merchants.get(player) else return false
    now.coins >= was.coins and every good, units in was.warehouse { now.warehouse[good] >= units }
  })
}

// Whether each caravan that had been stopped `before` is gone, or is still stopped on the same
// trip, and none that was gone has come out again.
pub fn Game.keeps_stops(self, before: Game) -> Bool {
  before.merchants.all((player, was) => {
    now = @merchants.get(player) else return true
    were_out = before.world.plans_of(player)
    @world.plans_of(player).all(plan => {
      if plan.number > was.caravans_dispatched { return true }
      earlier = were_out.first_where(it => it.number == plan.number) else return false
      not was.stopping.has(plan.number) or (now.stopping.has(plan.number) and plan == earlier)
    })
  })
}

// Whether one code has been used up for each newcomer since `before`, and none has been added.
pub fn Game.invitations_balance(self, before: Game) -> Bool {
  were_unused = before.invitations else return @invitations is none
  unused = @invitations else return false
  newcomers = @merchants.count((player, _) => not before.merchants.has(player))
  were_unused.has_all(unused) and were_unused.size - unused.size == newcomers
}
