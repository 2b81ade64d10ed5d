// Words the results for the finance lead.
import graph
import unicode
import ./calendar { date }
import ./fraction { Fraction, whole }
import ./loops { Loop }
import ./next_dollar { NextDollar }
import ./outcome { Found }
import ./plan { Plan }
import ./quotes { Quote, max_amount }
import ./rules
import ./sheet { Currency, Sheet, cents_in_a_dollar, dollar }
import ./shortfall { Shortfall }

pub fn suspects(sheet: Sheet, found: [Loop], far: [Quote]) -> Text {
  var text = ""
  for each in found {
    var route = sheet.currencies[each.legs[0].quote.from].code
    for leg in each.legs {
      route.add(" -[{leg.quote.name}]-> {sheet.currencies[leg.quote.to].code}")
    }

    percent = each.growth.minus(whole(1)).times_int(100).fixed(4)
    profit = if percent == "0.0000" { "under 0.0001" } else { percent }
    text.add("Suspect: {route} gains {profit}% before flat fees.\n")
  }

  for quote in far {
    text.add("Suspect: {quote.name} has a rate far from your worths.\n")
  }

  text
}

pub fn too_plentiful(currency: Currency) -> Text {
  "at these rates there could be more than the largest amount, {currency.show(max_amount)}"
}

pub fn not_covered(sheet: Sheet, gap: Shortfall) -> Text {
  var text = "The bills can't be covered.\n" + short_by(sheet, gap)
  if sheet.needs_other_currencies() and offers_round_trip(sheet) {
    text.add("Note: a plan never converts out of a currency and back into it.\n")
  }

  if sheet.quotes.any(quote => not quote.is_daily) {
    text.add("Note: a quote is one deal unless it's marked daily.\n")
  }

  text
}

fn offers_round_trip(sheet: Sheet) -> Bool {
  pairs = sheet.quotes.map(quote => (Int(quote.from), Int(quote.to)))
  graph.dependency_order(List.filled_by(sheet.currencies.size, at => at), pairs) is :cycle(_)
}

fn short_by(sheet: Sheet, gap: Shortfall) -> Text {
  unit = sheet.currencies[gap.currency]
  day = date(gap.day)
  match gap.missing {
    :about(missing) => {
      var needed = "you owe {unit.show(gap.owed)}"
      if gap.reserved is some(units) { needed.add(" and must keep {unit.show(units)}") }
      raised =
        "only about {unit.show(gap.owed + (gap.reserved else 0) - missing)} can arrive in time"
      "By {day} {needed}, and {raised}: {unit.show(missing)} short.\n"
    }
    :at_least(missing) =>
      "By {day} you're at least {unit.show(missing)} short. It may be more, or sooner.\n"
    :unknown(_) => {
      doubt = "The search couldn't tell by how much, and it may be sooner."
      "By {day} you're short of {unit.code}. {doubt}\n"
    }
  }
}

pub fn plan_text(sheet: Sheet, found: Found, next: NextDollar) -> Text {
  // Plans are also approved for altered sheets, as in the sweep, and those mustn't be shown.
  proved require rules.all_hold(sheet, found.plan.steps)

  sections = [conversions(sheet, found.plan), bills(sheet, found.plan), totals(sheet, found)]
  sections.join("\n") + one_more_dollar(sheet, next) + warnings(sheet, found)
}

// Each step's cost is the change in the rounded running total, so that the column adds up.
fn conversions(sheet: Sheet, chosen: Plan) -> Text {
  if chosen.steps.is_empty() { return "No conversions are needed.\n" }
  var rows: List<List<Text>> = [["#", "Trade on", "Quote", "Spend", "Receive", "Arrives", "Cost"]]
  var total = whole(0)
  for at, step in chosen.steps {
    quote = sheet.quotes[step.quote]
    before = total.rounded(:half_up)
    total = total.minus(sheet.gain(quote, whole(step.spend), whole(step.receive)))
    rows.push([
      "{at + 1}",
      "{date(step.day)}",
      quote.name,
      sheet.currencies[step.from].show(step.spend),
      sheet.currencies[step.to].show(step.receive),
      "{date(step.arrives)}",
      dollars(fraction.of(total.rounded(:half_up).sub(before))),
    ])
  }

  unicode.format_table(rows, [:right, :left, :left, :right, :right, :left, :right])
}

fn bills(sheet: Sheet, chosen: Plan) -> Text {
  heading = if sheet.bills.all(bill => bill.currency == dollar) { "Dollars left" } else { "Left" }
  var rows: List<List<Text>> = [["Due", "Bill", "Amount", heading]]
  var paid = List.filled(sheet.currencies.size, i128(0))
  for bill in sheet.bills.sorted_by(each => each.due) {
    unit = sheet.currencies[bill.currency]
    paid[bill.currency] += bill.amount
    left = plan.balance(sheet, chosen.steps, bill.currency, bill.due) - paid[bill.currency]
    rows.push(["{date(bill.due)}", bill.name, unit.show(bill.amount), unit.show(left)])
  }

  unicode.format_table(rows, [:left, :left, :right, :right])
}

fn totals(sheet: Sheet, found: Found) -> Text {
  var kept = List<Text>()
  for at, currency in sheet.currencies {
    owed = plan.due_by(sheet, at, sheet.last_due())
    left = plan.balance(sheet, found.plan.steps, at, Int.max_value()) - owed
    if left != 0 { kept.push(currency.show(left)) }
  }

  kept_text = if kept.is_empty() { "nothing" } else { kept.join(" + ") }
  "Kept: {kept_text}\nTotal cost: {dollars(found.cost)}\n"
}

fn one_more_dollar(sheet: Sheet, next: NextDollar) -> Text {
  answer = match next {
    :costs(cents) => "costs {cents.over(whole(cents_in_a_dollar)).fixed(4)} USD"
    :impossible => "can't be had"
    :unknown => "has no sure cost, as the search stopped early"
  }

  "One more dollar by {date(sheet.last_due())} {answer}\n"
}

fn warnings(sheet: Sheet, found: Found) -> Text {
  var text = ""
  gainful = found.plan.steps.filter(step => plan.gain(sheet, [step]).sign() > 0)
  for quote in Set.of(gainful.map(step => step.quote)) {
    text.add("Note: {sheet.quotes[quote].name} pays more than your worths say, ")
    text.add("so the plan may use it for more than the bills need.\n")
  }

  if found.doubt() is some(doubt) {
    most = dollars(fraction.of(doubt.rounded(:ceiling)))
    text.add("Note: the search stopped early, and another plan may cost up to {most} less. ")
    text.add("A higher --effort searches longer.\n")
  }

  text
}

fn dollars(cents: Fraction) -> Text { "{cents.over(whole(cents_in_a_dollar)).fixed(2)} USD" }
