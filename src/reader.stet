// Reads a sheet from its text. README.md describes the format.
import ./calendar { Day }
import ./fraction
import ./sheet { Bill, Currency, Holding, Reserve, Sheet, us_dollar }
import ./quotes { Quote }
import ./terms { Terms }
import ./words { Mistake, mistake }

// In an earlier year, a date that's more days ago than this is taken for a slip.
const most_days_ago = 90

// `line` is none if the fault is in the sheet as a whole.
pub data BadSheet { line: Int?, message: Text }

// A line that has something on it besides a comment.
data Line { number: Int, words: List<Str> }

pub fn read(text: Str) -> Sheet {
  lines = split_lines(text)
  first = lines.first() else fail BadSheet { line: none, message: "the sheet is empty" }
  var sheet = at(first, () => start(first.words))
  var next = 1
  while lines.get(next) is some(line) {
    next += 1
    if line.words[0] == "quote" {
      rest = lines[next..]
      count = rest.find_where(each => not terms.is_term(each.words[0])) else rest.size
      sheet.quotes.push(read_quote(sheet, line, rest[..count]))
      next += count
    } else {
      at(line, () => add_entry(edit sheet, line.words))
    }
  }

  if sheet.bills.is_empty() {
    fail BadSheet { line: none, message: "the sheet has no bill" }
  }

  refuse_late_reserves(sheet, lines)
  sheet
}

// The last bill may come below a reserve, so this has to wait for the whole sheet.
fn refuse_late_reserves(sheet: Sheet, lines: [Line]) {
  last_due = sheet.last_due()
  late = sheet.reserves.find_where(reserve => reserve.day > last_due) else return
  fail BadSheet {
    line: lines.filter(line => line.words[0] == "keep")[late].number,
    message: "this reserve starts after the last due date, {calendar.date(last_due)}",
  }
}

fn split_lines(text: Str) -> List<Line> {
  var lines = List<Line>()
  for index, line in text.trim_prefix("\u{FEFF}").lines() {
    // An editor may show what follows as a line of its own, where we'd see a comment or a name.
    if line.trim().chars.any(is_stray_break) {
      message = "a line has to end with LF or CR LF, but this one holds another kind of line break"
      fail BadSheet { line: index + 1, message }
    }

    found = words_before_comment(line)
    if not found.is_empty() { lines.push(Line { number: index + 1, words: found }) }
  }

  lines
}

// In a bill's name, which starts at its sixth word, only a # that stands alone starts a comment.
fn words_before_comment(line: Str) -> List<Str> {
  var found = line.words().list()
  has_name = found.size > 5 and found[0] == "bill" and not found[..5].any(word => word.has('#'))
  if not has_name { return line.cut('#').0.words().list() }
  found.truncate(found.find("#") else found.size)
  found
}

fn is_stray_break(char: Char) -> Bool {
  char is '\r' | '\u{B}' | '\u{C}' | '\u{85}' | '\u{2028}' | '\u{2029}'
}

// Blames this line for any mistake that `work` finds.
fn at<T: Owned>(line: Line, work: fn() -> T fails Mistake) -> T {
  work() catch e { fail BadSheet { line: line.number, message: e.message } }
}

fn start(line: [Str]) -> Sheet {
  ["today", date] = line else fail mistake("a sheet starts with its date, as in 'today 2027-01-08'")
  Sheet { today: words.day(date) }
}

fn add_entry(edit sheet: Sheet, line: [Str]) {
  match line[0] {
    "holiday" => {
      [_, date] = line else fail mistake("expected 'holiday DATE'")
      sheet.calendar.holidays.add(recent_day(sheet, date))
    }
    "currency" => sheet.currencies.push(read_currency(sheet, line))
    "hold" => sheet.holdings.push(read_holding(sheet, line))
    "keep" => {
      Holding { currency, amount, day } = read_holding(sheet, line)
      sheet.reserves.push(Reserve { currency, amount, day })
    }
    "bill" => sheet.bills.push(read_bill(sheet, line))
    "today" => fail mistake("the sheet already has its date")
    word if terms.is_term(word) => fail mistake("'{word}' belongs under a 'quote' line")
    word =>
      fail mistake("expected holiday, currency, hold, keep, bill or quote, but found '{word}'")
  }
}

// Reads a date that may be in the past, but not one that looks as if it has the wrong year.
fn recent_day(sheet: Sheet, word: Str) -> Day {
  day = words.day(word)
  is_earlier_year = calendar.date(day).year < calendar.date(sheet.today).year
  if is_earlier_year and sheet.today - day > most_days_ago {
    fail mistake(
      "{word} is in an earlier year, and more than {most_days_ago} days ago: check the year"
    )
  }

  day
}

fn read_currency(sheet: Sheet, line: [Str]) -> Currency {
  [_, code, "decimals", digits, "worth", ..] = line
    else fail mistake("expected a line such as 'currency ARS decimals 2 worth 1450 ARS per USD'")
  if code == "USD" {
    fail mistake("USD is built in, and needs no 'currency' line")
  }

  if sheet.currencies.any(each => each.code == code) { fail mistake("{code} is listed twice") }
  places = digits.parse_digits(10) else fail mistake("'{digits}' isn't a number of decimals")
  if places > 18 { fail mistake("a currency has 0 to 18 decimals") }

  unpriced = Currency { code: words.name(code), places: u8(places), worth: fraction.whole(0) }
  Currency { ..unpriced, worth: words.rate(line[5..], unpriced, us_dollar()) }
}

// A `keep` line has the same form.
fn read_holding(sheet: Sheet, line: [Str]) -> Holding {
  day = match line {
    [_, _, _] => sheet.today
    [_, _, _, "from", date] => max(recent_day(sheet, date), sheet.today)
    else => fail mistake("expected '{line[0]} AMOUNT CURRENCY', and perhaps 'from DATE'")
  }

  currency = words.currency(sheet.currencies, line[2])
  Holding { currency, amount: words.amount(line[1], sheet.currencies[currency]), day }
}

fn read_bill(sheet: Sheet, line: [Str]) -> Bill {
  [_, amount, code, "due", date, _, ..] =
    line else fail mistake("expected 'bill AMOUNT CURRENCY due DATE SUPPLIER'")
  due = words.day(date)
  if due < sheet.today {
    fail mistake("this bill is overdue: give the date that you'll pay it by")
  }

  name = words.name(line[5..].join(" "))
  currency = words.currency(sheet.currencies, code)
  Bill { name, currency, amount: words.amount(amount, sheet.currencies[currency]), due }
}

fn read_quote(sheet: Sheet, heading: Line, body: [Line]) -> Quote {
  var found = at(heading, () => Terms.new(sheet, heading.words))
  for line in body { at(line, () => found.add(line.words)) }
  at(heading, () => found.finish())
}
