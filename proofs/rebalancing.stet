// Why every exchange lowers the cost, and so why rebalancing ends. Nothing here is compiled.
part of rebalancing

proof fn an_exchange_pays(
  pushes: [Move],
  move: Move,
  first: Layout,
  cleared: Layout,
  last: Layout,
) {
  require accounts_for(pushes, first, cleared), accounts_for([move], cleared, last)
  require every push in pushes { keeps_preferences(push, first) }
  require keeps_preferences(move, first), pushes.sum(push => push.saving) + move.saving > 0
  claim pays(pushes + [move], first, last)

  moves_join(pushes, [move], first, cleared, last)
}

proof fn gains_join(earlier: [Move], later: [Move], first: Layout, middle: Layout, last: Layout) {
  require pays(earlier, first, middle), pays(later, middle, last)
  claim pays(earlier + later, first, last)
  claim later.is_empty() or 0 <= total_cost(last) < total_cost(middle)

  moves_join(earlier, later, first, middle, last)
  savings_lower_the_cost(later, middle, last)
}
