// What a merchant tells a caravan to do, and how a report can change its mind.
import ./assets { Load }
import ./atlas { GoodId, TownId }
import ./market { Coins, Price }
import ./news { Report }

pub data Purchase { good: GoodId, units: Load, max_price: Price }
pub data Sale { good: GoodId, min_price: Price }
pub type Task = buy(Purchase) | sell(Sale) | visit

pub const max_orders = 10
pub const max_choices = 5

// The first town is the destination, and the others are its fallbacks. The caravan tries them in
// turn until the task is done.
pub data Order { task: Task, towns: List<TownId> }

// Whether, by this report, not even one unit could be traded by a caravan that has `coins`.
pub fn Task.is_hopeless(self, report: Report, coins: Coins) -> Bool {
  match self {
    :buy(purchase) => {
      price = report.quotes.get(purchase.good)?.buy_at else return true
      price > purchase.max_price or price > coins
    }
    :sell(sale) => {
      price = report.quotes.get(sale.good)?.sell_at else return true
      price < sale.min_price
    }
    :visit => false
  }
}
