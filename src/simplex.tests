import ./fraction { ratio, whole }

// Row 0 holds `stock` of a currency that's worth 1, and row 1 needs `needed` of another. Each route
// turns a unit of the first into its rate of the second, and has a row for its capacity.
fn routes_program(stock: Int, needed: Int, routes: [Route]) -> Program<Int> {
  var supplies: List<i128> = [stock, -needed]
  var slacks: List<Column<Int>> = [
    Column(0, whole(1), [(0, whole(1))]),
    Column(1, whole(0), [(1, whole(1))]),
  ]
  var links = List<Column<Int>>()
  for at, route in routes {
    supplies.push(route.capacity)
    slacks.push(Column(at + 2, whole(0), [(at + 2, whole(1))]))
    links.push(link(at, route))
  }

  Program(supplies, [slacks, links], List.filled_by(supplies.size, at => (0, at)))
}

type Small = Int where 1 <= it <= 9
data Route { top: Small, bottom: Small, capacity: Small }

fn link(at: Size, route: Route) -> Column<Int> {
  Column(at, whole(0), [(0, whole(1)), (1, ratio(-route.top, route.bottom)), (at + 2, whole(1))])
}

// Fills the best route first. Returns what's left of the stock.
fn greedy(stock: Int, needed: Int, routes: [Route]) -> Fraction? {
  var left = whole(stock), missing = whole(needed)
  for route in routes.sorted_by(each => F64(each.bottom) / F64(each.top)) {
    rate = ratio(route.top, route.bottom)
    wanted = missing.over(rate)
    spend = if wanted.exceeds(whole(route.capacity)) { whole(route.capacity) } else { wanted }
    (left, missing) = (left.minus(spend), missing.minus(spend.times(rate)))
  }

  if missing.sign() > 0 or left.sign() < 0 { none } else { left.reduced() }
}

fn best(edit program: Program<Int>, patience: Size) -> Fraction? {
  var budget = Budget.unlimited()
  if program.solve(edit budget, patience) { program.gain().reduced() } else { none }
}

test "agrees with filling the best route first, also after a route is withdrawn" (
  stock: Small,
  needed: Small,
  routes: [Route; 4],
) {
  patience = each(0, 2)
  var program = routes_program(3 * stock, 2 * needed, routes)
  expect best(edit program, patience) == greedy(3 * stock, 2 * needed, routes)
  for kept in reverse 0..4 {
    program.narrow(1, List.filled_by(kept, at => link(at, routes[at])))
    expect best(edit program, patience) == greedy(3 * stock, 2 * needed, routes[..kept])
  }
}

test "reports how much of each column is used" {
  routes = [Route { top: 1, bottom: 2, capacity: 9 }, Route { top: 2, bottom: 3, capacity: 2 }]
  var program = routes_program(10, 3, routes), budget = Budget.unlimited()
  expect program.solve(edit budget)
  used = program.uses().filter(each => each.group == 1).sorted_by(each => each.label)
  expect used.map(each => each.amount.reduced()) == [ratio(10, 3), whole(2)]
}
