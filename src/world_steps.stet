// The terms in which world.stet claims what may change from one day to the next.
part of world

spec fn towns_remember(towns: Map<TownId, Town>, was: Map<TownId, Town>) -> Bool {
  every id, earlier in was {
    towns.get(id) is some(town) and keeps_up_with(town.news, earlier.news)
  }
}

// Whether this is the same caravan later on, with news that's no older.
spec fn Traveler.continues(self, was: Traveler) -> Bool {
  identical(@caravan.plan, was.caravan.plan) and keeps_up_with(@news, was.news)
}

spec fn all_continue(travelers: [Traveler], was: [Traveler]) -> Bool {
  travelers.size == was.size and every i, traveler in travelers { traveler.continues(was[i]) }
}
