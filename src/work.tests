test "a job gets no more than it's lent or than is left, and its work is charged to the lender" {
  var budget = Budget(10)
  lent = [4, 100, 100].map(most => budget.lend(most, part => {
    part.charge(5)
    part.most
  }))

  expect lent == [4, 5, 0] and budget.spent == 15 and budget.is_spent()
}
