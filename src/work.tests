test "a job gets no more than it's lent or than is left, and its work is charged to the lender" {
  var budget = Budget(10)
  lent = [4, 100, 100].map(most => budget.lend(most, part => {
    part.charge(5)
    part.most
  }))

  expect lent == [4, 5, 0] and budget.spent == 15 and budget.is_spent()
}

test "a higher effort allows a shortfall more work, and a lower one no less" {
  allowed = [1, usual_branches, 10 * usual_branches, Int.max_value()].map(
    branches => Pool.for_date(Sheet { today: 0 }, Limits { branches }).left
  )
  expect allowed[0] == allowed[1] and allowed[2] == 10 * allowed[1] and allowed[3] > allowed[2]
}

test "searches share a pool's work, and once it has gone each gets only a little" {
  var pool = Pool { left: 5 * brief_work_per_branch }
  allowed = List.filled_by(4, _ => pool.lend(Limits { branches: 1 }, budget => {
    budget.charge(min(budget.most, 3 * brief_work_per_branch))
    budget.most / brief_work_per_branch
  }))

  expect allowed == [5, 2, 1, 1] and pool.is_spent()
}

test "a shortfall's sum gets work of its own, unless the date took all that it had" {
  var fresh = Pool { left: 1 }, spent = Pool.empty()
  fresh.refill_for_sum(Limits {})
  spent.refill_for_sum(Limits {})
  expect fresh.left == usual_branches * sum_work_per_branch and spent.is_spent()
}
