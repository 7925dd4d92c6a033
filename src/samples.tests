// What the tests that need no server share.
import server/saved_state
import ./assets { Load }
import ./atlas { Atlas, GoodId, Road, TownId, max_goods }
import ./calendar { Calendar }
import ./game { Game, Setup }
import ./market { Coins, Market, Price, Terms }
import ./orders { Order, Purchase, Sale }
import ./plan { Dispatch, Plan }
import ./state { State }
import ./world { World }

pub const salt = 0
pub const wool = 1

pub const brine = 0
pub const ford = 1
pub const hill = 2
pub const moor = 3

// Salt costs 10 in Brine, and 20 in Ford, two days away. A day lasts a minute.
pub fn hosted_by(host: Str, invitations: Set<Text>? = none) -> Game {
  atlas = Atlas(["Brine", "Ford"], ["salt"], [Road { from: brine, to: ford, days: 2 }])
  markets = [10, 20].map(price => {
    Market(Map.of_pairs([(GoodId(salt), Terms { stock: 50, price, step: 1, recovery: 1 })]))
  })

  calendar = Calendar { opened_at: Moment.epoch(), seconds_per_day: 60 }
  setup = Setup { title: "Salt Road", host, calendar, starting_coins: 100, caravan_load: 10 }
  Game(setup, World(atlas, markets[..]), invitations)
}

pub fn buy(good: GoodId, units: Load, max_price: Price, towns: [TownId]) -> Order {
  Order { task: :buy(Purchase { good, units, max_price }), towns }
}

pub fn sell(good: GoodId, min_price: Price, towns: [TownId]) -> Order {
  Order { task: :sell(Sale { good, min_price }), towns }
}

pub fn visit(towns: [TownId]) -> Order { Order { task: :visit, towns } }

// Buys 5 salt in Brine for 60 coins and sells them in Ford for 85. From Brine it takes four days.
pub fn salt_to_ford(purse: Coins = 60) -> Dispatch {
  orders = [buy(salt, 5, 99, [brine]), sell(salt, 1, [ford])]
  Dispatch { purse, cargo: [0; max_goods], orders, trust_days: none }
}

// Ann's first caravan, which leaves Brine on day 1 and can carry 10 units.
pub fn plan_with(orders: [Order], purse: Coins) -> Plan {
  Plan {
    owner: "ann",
    number: 1,
    home: brine,
    leaves_on: 1,
    load: 10,
    purse,
    cargo: [0; max_goods],
    orders,
    trust_days: none,
  }
}

// Returns the rule in `State.rules` that `user` would break by changing the state `before`. A quota
// is known by its message.
pub fn rule_broken_by(user: Str, before: State, change: fn(edit State)) -> Text? {
  var after = copy before, tx = saved_state.fake_tx(user, Moment.epoch())
  change(edit after)
  saved_state.run_rules(before, after, edit tx)
  tx.broken_rule.map(broken => "{broken}")
}

// The game's id is "g".
pub fn state_with(game: Game) -> State {
  var state = State {}
  state.games.insert("g", game)
  state
}
