// Neither going straight nor dropping a town makes a plan's route longer.
part of plan

pub proof fn no_detour_is_quicker(
  plan: Plan,
  atlas: Atlas,
  here: TownId,
  via: TownId,
  order: Int,
  choice: Int,
) {
  claim plan.days_left(atlas, here, order, choice)
    <= atlas.distance(here, via) + plan.days_left(atlas, via, order, choice)

  if 0 <= order < plan.orders.size { no_detour_is_quicker(plan, atlas, here, via, order + 1, 0) }
}

// That goes for dropping one town, and for dropping the rest of an order.
pub proof fn dropping_is_no_slower(
  plan: Plan,
  atlas: Atlas,
  here: TownId,
  order: Int,
  choice: Int,
) {
  require 0 <= order < plan.orders.size and 0 <= choice
  decreases max(plan.orders[order].towns.size - choice, 0)
  claim plan.days_left(atlas, here, order, choice + 1) <= plan.days_left(atlas, here, order, choice)
  claim plan.days_left(atlas, here, order + 1, 0) <= plan.days_left(atlas, here, order, choice)

  next = plan.orders[order].towns.get(choice) else return
  no_detour_is_quicker(plan, atlas, here, next, order, choice + 1)
  dropping_is_no_slower(plan, atlas, here, order, choice + 1)
}
