import ./reader

// Returns the quotes that are used before and after the sweep. The last 5 cents are a little
// cheaper through `spare` than through `main`, unless `main` can't bring them at all.
fn quotes_used(euros: Str) -> (List<Int>, List<Int>) {
  sheet = reader.read("""
    today 2027-01-04
    currency EUR decimals 2 worth 1 EUR per USD
    currency BRL decimals 2 worth 5 BRL per USD
    hold {euros} EUR
    hold 0.25 BRL
    bill 900.05 USD due 2027-01-04 Acme
    quote main EUR to USD
      rate 0.9 USD per EUR
      settles T+0
    quote spare BRL to USD
      rate 5 BRL per USD
      settles T+0
    """)
  :found(found) = search.cheapest(sheet) else panic("the bill can be covered")
  swept = sweep(sheet, found, Limits {})
  (found.plan.steps.map(step => Int(step.quote)), swept.plan.steps.map(step => Int(step.quote)))
}

test "a crumb goes, unless a bill depends on it" {
  expect quotes_used("2,000") == ([0, 1], [0])
  expect quotes_used("1,000") == ([0, 1], [0, 1])
}
