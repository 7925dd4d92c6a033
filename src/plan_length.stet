// How many days a plan's route takes, which is what `back_by` is counted from.
part of plan

// The days that it takes to go from `here` through its towns in turn, and then home. It begins at
// town number `choice` of order number `order`.
pub spec fn Plan.days_left(self, atlas: Atlas, here: TownId, order: Int, choice: Int) -> Int {
  decreases (max(@orders.size - order, 0), max((@orders.get(order)?.towns.size else 0) - choice, 0))
  claim result >= atlas.distance(here, @home)

  current = @orders.get(order) else return atlas.distance(here, @home)
  next = current.towns.get(choice) else return @days_left(atlas, here, order + 1, 0)
  atlas.distance(here, next) + @days_left(atlas, next, order, choice + 1)
}

pub fn Plan.days_from_home(self, atlas: Atlas, order: Size, choice: Size) -> Int {
  claim result == @days_left(atlas, @home, order, choice)

  spec total = @days_left(atlas, @home, order, choice)
  var days = 0, here = @home
  for i in order..@orders.size {
    invariant days + @days_left(atlas, here, i, if i == order { choice } else { 0 }) == total

    towns = @orders[i].towns
    first = if i == order { choice } else { 0 }
    for j in first..towns.size {
      invariant days + @days_left(atlas, here, i, j) == total

      days += atlas.distance(here, towns[j])
      here = towns[j]
    }
  }

  days + atlas.distance(here, @home)
}

// The day that the trip ends if it drops none of its towns.
pub fn Plan.first_back_by(self, atlas: Atlas) -> Day { @leaves_on + @days_from_home(atlas, 0, 0) }
