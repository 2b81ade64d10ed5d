// The sheet as a generalized flow network, in which amounts change along every link.
//
// A node is a currency on a day. Holdings flow in, bills and reserves flow out, and money that
// isn't used is carried to the currency's next node. Each slot of a quote links the node where it's
// traded to the one where it settles. Tiers, flat fees and whole units aren't linear, so the
// network relaxes them: a slot may be any blend of its corners, which are the ends of each tier on
// each of its days, and not being used. So no real plan gains more than the best flow does.
import big { Integer }
import ./calendar { Day }
import ./fraction { Fraction, whole }
import ./quotes { Amount, CurrencyId, Lot, Quote }
import ./reach { Slot }
import ./sheet { Sheet }
import ./simplex { Column, Program }
import ./work { Budget }

// The deals that a slot is still allowed. It may go unused only if `low` is 0. With a margin, its
// flow counts only on what it's sure to bring once it's rounded down.
pub data Window {
  low: Amount,
  high: Amount,
  first_day: Day,
  last_day: Day,
  has_margin: Bool = false,
}

data Corner { quote: Size, day: Day, spend: Amount, receive: Fraction }

// What's counted, because it's whole in every plan: a quote's deals, or the lots that some quotes
// spend between them.
pub type Counted = deals(Size) | lots(List<Size>, Lot)

// How many deals or lots are still allowed.
pub data Count { least: i128, most: i128 }

// A column converts nothing, or is a corner of a slot, or is one end of a count.
type Label = idle | corner(Corner) | count(i128)

type Link = Column<Label>

// The program has a row and a group for each slot, and for each count. Then come a row for each
// node, one group for all the links that carry money forward, and a row for each count that holds
// it equal to the use of its quotes' slots.
pub type Network {
  pub readonly sheet: Sheet,
  pub readonly slots: List<Slot>,
  pub readonly counted: List<Counted>,
  runs: List<Int>,             // by slot
  node_days: List<List<Day>>,  // by currency
}

// The best flow within some windows.
pub type Relaxation {
  program: Program<Label>,
  pub readonly windows: List<Window>,
  pub readonly counts: List<Count>,
}

// What goes through one slot. `blend` spans the corners that it's made of.
pub data Flow { slot: Size, quote: Size, spend: Fraction, receive: Fraction, blend: Window }

pub fn Network.new(sheet: Sheet, slots: [Slot]) -> Network {
  var trade_days = List.filled(sheet.quotes.size, List<Day>())
  for slot in slots { trade_days[slot.quote].extend(slot.days) }
  node_days = List.filled_by(
    sheet.currencies.size,
    currency => reach.spending_days(sheet, trade_days, currency),
  )
  Network { sheet, slots, counted: [], runs: reach.runs(sheet, slots), node_days }
}

// Returns a network that also counts the deals of each quote that has several slots, and the lots
// of each such quote, and of each set of rivals.
pub fn Network.with_counts(self) -> Network {
  by_quote = @slots.filter(slot => not slot.days.is_empty()).group_by(slot => slot.quote)
  repeated = by_quote.keys().filter(at => by_quote[at].size > 1)
  with_lots = by_quote.keys().filter(at => @sheet.quotes[at].lot is not none)
  groups =
    @rivals(with_lots) + with_lots.filter(at => repeated.has(at)).map(at => List.filled(1, at))
  counted = repeated.map(at => Counted.deals(at))
    + groups.map(each => Counted.lots(each, @common_lot(each)))
  Network { ..self, counted }
}

// Rivals are between the same currencies, and have the same rate or the same lot. Counting other
// quotes together only slows the search.
fn Network.rivals(self, quotes: [Size]) -> List<List<Size>> {
  by_pair = quotes.group_by(at => (@sheet.quotes[at].from, @sheet.quotes[at].to)).values()
  groups = by_pair.flat_map(pair => {
    pair.group_by(at => @sheet.quotes[at].best_rate()).values()
      + pair.group_by(at => @sheet.quotes[at].increment()).values()
  })

  Set.of(groups.filter(each => each.size > 1)).keys()
}

fn Network.common_lot(self, quotes: [Size]) -> Lot {
  var common = Integer.from_int(0)
  for at in quotes {
    common = fraction.gcd(common, Integer.from_i128(@sheet.quotes[at].increment()))
  }

  common.to_i128() else panic("it's no larger than any of the lots")
}

// Returns what a deal adds to the count, if it's one of those that are counted.
fn Counted.weight(self, quote: Size, spend: Amount) -> i128? {
  match self {
    :deals(counted) => if counted == quote { 1 } else { none }
    :lots(quotes, lot) => if quotes.has(quote) { spend / lot } else { none }
  }
}

// Returns the flow that a pass starts from, or none if not even a flow can cover the bills. This
// isn't charged to any search, for the reason that work.stet gives.
pub fn Network.relax(self) -> Relaxation? {
  var uncharged = Budget.unlimited()
  @relax_within(edit uncharged)
}

// Like `relax`, but also returns none if the budget runs out.
pub fn Network.relax_within(self, edit budget: Budget) -> Relaxation? {
  windows = @widest_windows()

  counts = @counted.map(counted => @widest_count(counted, windows))
  var groups = List.filled_by(windows.size, at => @links(at, windows[at]))
    + List.filled_by(counts.size, at => @count_links(at, counts[at]))

  // The method starts with each slot at its most gainful corner, whatever that overdraws.
  var start = List.filled_by(groups.size, at => (at, simplex.most_gainful(groups[at])))
  carries = @carries()
  for at in 0..carries.size { start.push((groups.size, at)) }
  for at in 0..counts.size { start.push((windows.size + at, 1)) }
  groups.push(carries)

  var program = Program(@supplies(), groups, start)
  if program.solve(edit budget) { Relaxation { program, windows, counts } } else { none }
}

// The lower a slot's ceiling, the more of a flat fee its flow pays, and the nearer that is to a
// deal.
fn Network.widest_windows(self) -> List<Window> {
  last_due = @sheet.last_due()
  var ceilings = Map<Day, List<Amount>>(), windows = List<Window>()
  for slot in @slots {
    quote = @sheet.quotes[slot.quote]
    last_day = if quote.is_daily { slot.days[0] } else { last_due }
    high = ceilings.get_or_insert_by(last_day, () => reach.ceilings(@sheet, last_day))[quote.from]
    windows.push(Window { low: 0, high, first_day: @sheet.today, last_day })
  }

  windows
}

// Its ends have to differ, as the method starts from the second.
fn Network.widest_count(self, counted: Counted, windows: [Window]) -> Count {
  var most: i128 = 0
  for at, slot in @slots { most += counted.weight(slot.quote, windows[at].high) else 0 }
  Count { least: 0, most: max(most, 1) }
}

// Returns the best flow once some slots' windows have been made smaller, if there still is one.
// Once the budget is spent, that flow may be missed.
pub fn Network.narrow(
  self,
  from: Relaxation,
  changes: [(Int, Window)],
  edit budget: Budget,
) -> Relaxation? {
  var next = from
  for (slot, window) in changes {
    next.windows[slot] = window
    next.program.narrow(slot, @links(slot, window))
  }

  if next.program.solve(edit budget) { next } else { none }
}

// Returns the change to a slot's window, and what follows from it if larger deals go first.
pub fn Network.largest_first(
  self,
  from: Relaxation,
  slot: Int,
  window: Window,
) -> List<(Int, Window)> {
  var changes: List<(Int, Window)> = [(slot, window)]
  for at, run in @runs {
    if run != @runs[slot] { continue }
    other = from.windows[at]
    if at < slot and other.low < window.low {
      changes.push((at, Window { ..other, low: window.low }))
    }

    if at > slot and other.high > window.high {
      changes.push((at, Window { ..other, high: window.high }))
    }
  }

  changes
}

// Like `narrow`, for a count.
pub fn Network.narrow_count(
  self,
  from: Relaxation,
  at: Int,
  count: Count,
  edit budget: Budget,
) -> Relaxation? {
  var next = from
  next.counts[at] = count
  next.program.narrow(@slots.size + at, @count_links(at, count))
  if next.program.solve(edit budget) { next } else { none }
}

// Returns how many deals or lots the flow has in the count at this position.
pub fn Network.count_in(self, flow: Relaxation, at: Int) -> Fraction {
  var total = whole(0)
  for each in flow.program.uses() {
    if each.group == @slots.size + at and each.label is :count(end) {
      total = total.plus(each.amount.times_int(end))
    }
  }

  total
}

// No plan within the windows gains more than this, in US cents.
pub fn Relaxation.bound(self) -> Fraction { @program.gain() }

// Returns a flow for each slot that's used, in order.
pub fn Relaxation.flows(self) -> List<Flow> {
  var found = Map<Size, Flow>(), partly_unused = Set<Size>()
  for each in @program.uses() {
    if each.label is :corner(corner) {
      part = corner.flow(each.group, each.amount)
      found[each.group] = if found.get(each.group) is some(sum) { sum.plus(part) } else { part }
    } else {
      partly_unused.add(each.group)
    }
  }

  var flows = found.values().sorted_by(flow => flow.slot)
  for edit flow in flows {
    if partly_unused.has(flow.slot) { flow.blend.low = 0 }
  }

  flows
}

pub fn quotes_of(flows: [Flow]) -> List<Int> { Set.of(flows.map(flow => Int(flow.quote))).keys() }

fn Corner.flow(self, slot: Size, share: Fraction) -> Flow {
  blend = Window { low: @spend, high: @spend, first_day: @day, last_day: @day }
  Flow {
    slot,
    quote: @quote,
    spend: share.times_int(@spend),
    receive: share.times(@receive),
    blend,
  }
}

fn Flow.plus(self, other: Flow) -> Flow {
  blend = Window {
    low: min(@blend.low, other.blend.low),
    high: max(@blend.high, other.blend.high),
    first_day: min(@blend.first_day, other.blend.first_day),
    last_day: max(@blend.last_day, other.blend.last_day),
  }

  Flow {
    slot: @slot,
    quote: @quote,
    spend: @spend.plus(other.spend),
    receive: @receive.plus(other.receive),
    blend,
  }
}

// The row of a currency's first node on or after this day.
fn Network.node(self, currency: CurrencyId, day: Day) -> Int {
  earlier = @node_days[..currency].sum(days => days.size)
  @slots.size + @counted.size + earlier + @node_days[currency].partition_point(each => each < day)
}

// The row that holds a count equal to the use of its quotes' slots.
fn Network.tally(self, at: Int) -> Int {
  @slots.size + @counted.size + @node_days.sum(days => days.size) + at
}

// Each slot's corners share one unit between them, as do the ends of each count.
fn Network.supplies(self) -> List<i128> {
  var supplies = List.filled(@slots.size + @counted.size, i128(1))
  supplies.grow_to(@tally(@counted.size), 0)
  last_due = @sheet.last_due()
  for holding in @sheet.holdings {
    if holding.day <= last_due {
      supplies[@node(holding.currency, holding.day)] += holding.amount
    }
  }

  for bill in @sheet.bills { supplies[@node(bill.currency, bill.due)] -= bill.amount }
  for reserve in @sheet.reserves {
    supplies[@node(reserve.currency, reserve.day)] -= reserve.amount
  }

  supplies
}

fn Network.carries(self) -> List<Link> {
  var carries = List<Link>()
  for currency, days in @node_days {
    for at, day in days {
      row = @node(currency, day)
      entries = [(row, whole(1)), (row + 1, whole(-1))]
      carries.push(Link(:idle, whole(0), entries[..if at + 1 < days.size { 2 } else { 1 }]))
    }
  }

  carries
}

fn Network.links(self, at: Int, window: Window) -> List<Link> {
  slot = @slots[at]
  quote = @sheet.quotes[slot.quote]
  var links = List<Link>()
  if window.low == 0 { links.push(Link(:idle, whole(0), [(at, whole(1))])) }
  days = slot.days.filter(day => window.first_day <= day <= window.last_day)
  for (spend, receive) in corner_amounts(quote, window) {
    gain = @sheet.gain(quote, whole(spend), receive).reduced()
    for day in days {
      source = @node(quote.from, day)
      target = @node(quote.to, @sheet.calendar.settlement(day, quote.lag))
      var entries: List<(Int, Fraction)> = [
        (at, whole(1)),
        (source, whole(spend)),
        (target, receive.times_int(-1)),
      ]
      for count, counted in @counted {
        if counted.weight(slot.quote, spend) is some(weight) {
          entries.push((@tally(count), whole(weight)))
        }
      }

      links.push(Link(:corner(Corner { quote: slot.quote, day, spend, receive }), gain, entries))
    }
  }

  links
}

fn Network.count_links(self, at: Int, count: Count) -> List<Link> {
  Set.of([count.least, count.most]).map(end => Link(:count(end), whole(0), [
    (@slots.size + at, whole(1)),
    (@tally(at), whole(-end)),
  ]))
}

// A tier's ends aren't rounded down, since the line between them has to pass above every payout in
// the tier. Once only one amount is left, its payout is exact.
fn corner_amounts(quote: Quote, window: Window) -> List<(Amount, Fraction)> {
  var found = List<(Amount, Fraction)>()
  for tier in quote.tiers_within(window.low, window.high) {
    if tier.low == tier.high {
      found.push((tier.low, whole(quote.sure_payout(tier.low))))
    } else {
      // Rounding down takes less than a unit or a lot off what's spent, and less than a unit more
      // off what's received.
      margin = if window.has_margin {
        tier.rate.times_int(quote.increment()).plus(whole(1))
      } else {
        whole(0)
      }

      for spend in [tier.low, tier.high] {
        found.push((spend, quote.unrounded_payout(tier, whole(spend)).minus(margin)))
      }
    }
  }

  found
}
