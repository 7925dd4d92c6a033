// A game for the tests that need no server.
import ./atlas { Atlas, GoodId, Road }
import ./calendar { Calendar }
import ./game { Game, Setup }
import ./market { Market, Terms }
import ./world { World }

// Salt costs 10 in Brine, which is town 0, and 20 in Ford, two days away. A day lasts a minute.
pub fn hosted_by(host: Str) -> Game {
  atlas = Atlas(["Brine", "Ford"], ["salt"], [Road { from: 0, to: 1, days: 2 }])
  markets = [10, 20].map(price => {
    Market(Map.of_pairs([(GoodId(0), Terms { stock: 50, price, step: 1, recovery: 1 })]))
  })

  calendar = Calendar { opened_at: Moment.epoch(), seconds_per_day: 60 }
  setup = Setup { title: "Salt Road", host, calendar, starting_coins: 100, caravan_load: 10 }
  Game(setup, World(atlas, markets[..]))
}
