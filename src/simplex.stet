// The dual simplex method, in exact arithmetic. It maximizes the total gain of columns that are
// used in amounts of 0 or more, and whose entries add up to each row's supply.
//
// The dual method can go on from an earlier answer after columns are withdrawn, which is what a
// branching search needs. Its parts are shared, so a Program is cheap to copy.
import big { Integer }
import ./fraction { Fraction }
import ./work { Budget }

data Entry { row: Size, weight: Integer }

// The gain and the entries are stored multiplied by `scale`, which makes them whole.
pub type Column<T> { label: T, gain: Integer, entries: List<Entry>, scale: Integer }

pub fn Column.new<T>(take label: T, gain: Fraction, entries: [(Int, Fraction)]) -> Column<T> {
  var scale = gain.bottom
  for (_, weight) in entries { scale = scale.mul(weight.bottom) }
  Column {
    label,
    gain: scaled(gain, scale),
    entries: entries.map(((row, weight)) => Entry { row, weight: scaled(weight, scale) }),
    scale,
  }
}

// Returns the index of the first column with the largest gain.
pub fn most_gainful<T>(columns: [Column<T>]) -> Size {
  require not columns.is_empty()

  gains = columns.map(column => Fraction { top: column.gain, bottom: column.scale })
  var best = 0
  for at, gain in gains {
    if gain.exceeds(gains[best]) { best = at }
  }

  best
}

fn scaled(number: Fraction, scale: Integer) -> Integer {
  number.top.mul(fraction.exact_quotient(scale, number.bottom))
}

// A row of the inverse of the basis, and the amount of its column. Both are over `scale`.
// Most weights are zero, so only the others are kept, in the order of their rows.
data Row { weights: List<Entry>, level: Integer, scale: Integer }

// The column that a row solves for. `index` is none once the column has been withdrawn.
data Basic<T: Owned> { group: Size, index: Size?, column: Frozen<Column<T>> }

pub type Program<T: Owned> {
  groups: List<Frozen<List<Frozen<Column<T>>>>>,
  rows: List<Frozen<Row>>,
  basics: List<Basic<T>>,
  prices: Row,  // Its weights are the rows' prices, and its level is the total gain.
}

pub data Use<T> { group: Size, label: T, amount: Fraction }

// `start` names a column for each row, by its group and its index there. Each has to have an entry
// in its row once those before it are eliminated. At the prices that these columns set, no other
// column may show a profit. Their amounts may be negative.
pub fn Program.new<T: Copy + Owned>(
  supplies: [i128],
  groups: [List<Column<T>>],
  start: [(Int, Size)],
) -> Program<T> {
  require start.size == supplies.size

  one = Integer.from_int(1)
  var program = Program<T> {
    groups: groups.map(columns => Frozen.of(columns.map(column => Frozen.of(column)))),
    rows: [],
    basics: [],
    prices: Row { weights: [], level: Integer.from_int(0), scale: one },
  }

  for at, supply in supplies {
    weights: List<Entry> = [Entry { row: at, weight: one }]
    program.rows.push(Frozen.of(Row { weights, level: Integer.from_i128(supply), scale: one }))
    (group, index) = start[at]
    program.basics.push(Basic { group, index, column: program.groups[group][index] })
  }

  for at, (group, index) in start { _ = program.pivot(at, group, index) }
  program
}

// Swaps a group's columns for others, none of which may be better than a mix of the old ones.
pub fn Program.narrow<T: Copy + Owned + Equal>(edit self, group: Size, columns: [Column<T>]) {
  @groups[group] = Frozen.of(columns.map(column => Frozen.of(column)))
  for edit basic in @basics {
    if basic.group == group {
      basic.index = columns.find_where(column => column.label == basic.column.label)
    }
  }
}

// Finds the best amounts. Returns false if there are none that meet the supplies. After `patience`
// pivots for each row, it changes to the rule that's sure to end. It also returns false if it's
// still going once the budget is spent.
pub fn Program.solve<T: Copy + Owned>(edit self, edit budget: Budget, patience: Size = 2) -> Bool {
  var pivots = 0
  while @leaving_row(is_careful: pivots >= patience * @rows.size) is some(at) {
    if budget.is_spent() { return false }
    pivots += 1
    (group, index) = @entering_column(@rows[at]) else return false
    budget.charge(@pivot(at, group, index))
  }

  true
}

pub fn Program.gain<T: Owned>(self) -> Fraction {
  Fraction { top: @prices.level, bottom: @prices.scale }
}

// Returns the columns that a solved program uses.
pub fn Program.uses<T: Copy + Owned>(self) -> List<Use<T>> {
  var found = List<Use<T>>()
  for at, basic in @basics {
    row = @rows[at]
    if row.level.is_zero() { continue }
    amount = Fraction { top: row.level.mul(basic.column.scale), bottom: row.scale }
    found.push(Use { group: basic.group, label: basic.column.label, amount })
  }

  found
}

// Returns a row whose amount is negative, or belongs to a withdrawn column. Taking the one that's
// furthest off, for the size of its weights, needs few pivots but could go round in circles. Taking
// the first column, as `entering_column` does among ties, is Bland's rule, which can't.
fn Program.leaving_row<T: Owned>(self, is_careful: Bool) -> Size? {
  var first: (Int, Int, Int, Size)? = none
  for at, basic in @basics {
    row = @rows[at]
    if not (row.level.negative or (basic.index is none and not row.level.is_zero())) { continue }
    nearness = if is_careful { 0 } else { row.weight_bits() - row.level.magnitude.bit_length() }
    rank = (nearness, Int(basic.group), basic.index else -1, at)
    if not (first is some(best) and best < rank) { first = rank }
  }

  first?.3
}

// Returns the column that moves this row's amount toward 0 at the least loss for each unit.
fn Program.entering_column<T: Owned>(self, leaving: Row) -> (Size, Size)? {
  var best: (Size, Size)? = none, least = fraction.whole(0)
  for group, columns in @groups {
    for index, column in columns.value {
      effect = leaving.dot(column.entries)
      if effect.sign() != leaving.level.sign() { continue }
      rate = Fraction { top: @loss(column), bottom: effect.abs() }
      if rate.sign() == 0 { return (group, index) }
      if best is none or least.exceeds(rate) {
        best = (group, index)
        least = rate
      }
    }
  }

  best
}

// How much more a column takes than it gives, at the current prices.
fn Program.loss<T: Owned>(self, column: Column<T>) -> Integer {
  cost = @prices.dot(column.entries)
  if column.gain.is_zero() { cost } else { cost.sub(column.gain.mul(@prices.scale)) }
}

// Returns about how many machine words it handled.
fn Program.pivot<T: Copy + Owned>(edit self, at: Size, group: Size, index: Size) -> Int {
  column = @groups[group][index]
  lead = @rows[at].solved_for(column.entries)
  var words = 0
  for other, edit row in @rows {
    if other == at { continue }
    effect = row.dot(column.entries)
    words += column.entries.size
    if effect.is_zero() { continue }
    row = Frozen.of(row.less(effect, lead))
    words += row.words()
  }

  loss = @loss(column)
  if not loss.is_zero() { @prices = @prices.less(loss, lead) }
  @rows[at] = Frozen.of(lead)
  @basics[at] = Basic { group, index, column }
  words
}

// The weights of a row are of much the same length.
fn Row.words(self) -> Int {
  @weights.size * (1 + @weights[0].weight.magnitude.bit_length() / 64)
}

fn Row.weight_bits(self) -> Int {
  @weights.map(each => each.weight.magnitude.bit_length()).max()
    else panic("an inverse has no empty row")
}

fn Row.dot(self, entries: [Entry]) -> Integer {
  var total = Integer.from_int(0)
  for entry in entries {
    found = @weights.get(@weights.partition_point(each => each.row < entry.row)) else continue
    if found.row == entry.row { total = total.add(found.weight.mul(entry.weight)) }
  }

  total
}

// Rescales the row so that it takes this column exactly once.
fn Row.solved_for(self, entries: [Entry]) -> Row {
  effect = @dot(entries)
  if effect.is_zero() { panic("a column that enters has an entry in its row") }
  if not effect.negative { return Row { ..self, scale: effect }.reduced() }
  weights = @weights.map(each => Entry { row: each.row, weight: each.weight.neg() })
  Row { weights, level: @level.neg(), scale: effect.neg() }.reduced()
}

// Subtracts `lead`, as many times as `effect` over this row's scale.
fn Row.less(self, effect: Integer, lead: Row) -> Row {
  common = fraction.gcd(effect, lead.scale)
  own_factor = fraction.exact_quotient(lead.scale, common)
  lead_factor = fraction.exact_quotient(effect, common).neg()
  var weights = @weights.map(each => Entry { row: each.row, weight: each.weight.mul(own_factor) })
  for each in lead.weights {
    weight = each.weight.mul(lead_factor)
    at = weights.partition_point(other => other.row < each.row)
    if at < weights.size and weights[at].row == each.row {
      weights[at].weight = weights[at].weight.add(weight)
    } else {
      weights.insert(at, Entry { row: each.row, weight })
    }
  }

  weights.retain(each => not each.weight.is_zero())
  level = @level.mul(own_factor).add(lead.level.mul(lead_factor))
  Row { weights, level, scale: @scale.mul(own_factor) }.reduced()
}

// Divides out the common factor, which would otherwise grow with every pivot. The supplies are
// whole, so whatever divides the weights divides the level.
fn Row.reduced(take self) -> Row {
  var common = @scale
  for each in @weights {
    common = fraction.gcd(each.weight, common)
    if common.to_int() == 1 { return self }
  }

  weights = @weights.map(each => Entry {
    row: each.row,
    weight: fraction.exact_quotient(each.weight, common),
  })

  level = fraction.exact_quotient(@level, common)
  Row { weights, level, scale: fraction.exact_quotient(@scale, common) }
}
