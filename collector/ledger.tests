const ann = Task(1)
const bo = Task(2)

test "credit that one task has spent isn't there for the next" {
  var ledger = Ledger.new()
  ledger.earn(10)
  ledger.charge(ann, 100, 7 * fractions_per_unit)
  ledger.charge(bo, 100, 7 * fractions_per_unit)
  expect ledger.spend_credit(ann) == 0
  expect ledger.spend_credit(bo) == 4
  expect ledger.spend_credit(bo) == 4 and ledger.credit == 0

  ledger.repay(bo, 3)
  expect ledger.accounts.get(bo)
    == Account { allocated: 100, charged: 7, from_credit: 3, worked: 3, debt: 1 }
}

test "a task that hasn't allocated owes nothing, and takes no credit" {
  var ledger = Ledger.new()
  ledger.earn(10)
  expect ledger.spend_credit(ann) == 0
  expect ledger.credit == 10 and ledger.accounts.is_empty()
}

test "a task's charges add up to its own costs, rounded up just once" (costs: List<(Bool, u32)>) {
  var ledger = Ledger.new()
  for (is_ann, cost) in costs {
    ledger.charge(if is_ann { ann } else { bo }, 16, cost)
  }

  for (task, is_ann) in [(ann, true), (bo, false)] {
    total = costs.filter(entry => entry.0 == is_ann).sum(entry => Int(entry.1))
    expect ledger.debt(task) == total.ceil_div(fractions_per_unit)
  }
}

test "work that's done while waiting moves neither the debt nor the credit" {
  var ledger = Ledger.new()
  ledger.earn(10)
  ledger.charge(ann, 100, 7 * fractions_per_unit)
  ledger.book_waiting(ann, 5)
  ledger.book_waiting(bo, 3)
  expect ledger.credit == 10
  expect ledger.accounts.get(ann)
    == Account { allocated: 100, charged: 12, worked: 5, while_waiting: 5, debt: 7 }
  expect ledger.accounts.get(bo) == Account { charged: 3, worked: 3, while_waiting: 3 }
}
