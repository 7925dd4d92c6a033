// What the tests that need no server share.
import server/saved_state
import ./atlas { Atlas, GoodId, Road, max_goods }
import ./calendar { Calendar }
import ./game { Game, Setup }
import ./market { Coins, Market, Terms }
import ./orders { Order, Purchase, Sale }
import ./plan { Dispatch }
import ./state { State }
import ./world { World }

// Salt costs 10 in Brine, which is town 0, and 20 in Ford, two days away. A day lasts a minute.
pub fn hosted_by(host: Str, invitations: Set<Text>? = none) -> Game {
  atlas = Atlas(["Brine", "Ford"], ["salt"], [Road { from: 0, to: 1, days: 2 }])
  markets = [10, 20].map(price => {
    Market(Map.of_pairs([(GoodId(0), Terms { stock: 50, price, step: 1, recovery: 1 })]))
  })

  calendar = Calendar { opened_at: Moment.epoch(), seconds_per_day: 60 }
  setup = Setup { title: "Salt Road", host, calendar, starting_coins: 100, caravan_load: 10 }
  Game(setup, World(atlas, markets[..]), invitations)
}

// Buys 5 salt in Brine for 60 coins and sells them in Ford for 85. From Brine it takes four days.
pub fn salt_to_ford(purse: Coins = 60) -> Dispatch {
  orders: List<Order> = [
    Order { task: :buy(Purchase { good: 0, units: 5, max_price: 99 }), towns: [0] },
    Order { task: :sell(Sale { good: 0, min_price: 1 }), towns: [1] },
  ]

  Dispatch { purse, cargo: [0; max_goods], orders, trust_days: none }
}

// Returns the rule in `State.rules` that `user` would break by changing the state `before`. A quota
// is known by its message.
pub fn rule_broken_by(user: Str, before: State, change: fn(edit State)) -> Text? {
  var after = copy before, tx = saved_state.fake_tx(user, Moment.epoch())
  change(edit after)
  saved_state.run_rules(before, after, edit tx)
  tx.broken_rule.map(broken => "{broken}")
}

// The game's id is "g".
pub fn state_with(game: Game) -> State {
  var state = State {}
  state.games.insert("g", game)
  state
}
