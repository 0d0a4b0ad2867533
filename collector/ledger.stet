// One cycle's books: the credit that spare time earned, and what each task owes and has paid.

// The caller numbers its own tasks.
pub type Task = distinct Int

// A byte usually costs far less than a unit of work, so costs are counted in fractions of one.
pub const fractions_per_unit = 1 << 16

// `allocated` is in bytes, and the rest are in units of work.
pub type Account {
  pub readonly allocated: Int = 0,
  pub readonly charged: Int = 0,
  pub readonly from_credit: Int = 0,
  pub readonly worked: Int = 0,
  // The part of `worked` that was done while waiting for room.
  pub readonly while_waiting: Int = 0,
  pub readonly debt: Int = 0,
  // Charges are rounded up to a whole unit, and these fractions count toward the task's next one.
  change: Int = 0,
}
  claim @charged == @from_credit + @worked + @debt
  claim @from_credit >= 0 and @worked >= @while_waiting >= 0 and @debt >= 0
  claim 0 <= @change < fractions_per_unit

pub type Ledger {
  pub readonly earned: Int = 0,
  pub readonly credit: Int = 0,
  // Only a task that has allocated or waited during the cycle has an account.
  pub readonly accounts: Map<Task, Account> = Map(),
}
  // Credit is never spent twice: each unit that was earned is still here, or went to one task.
  claim @credit >= 0
  claim @earned == @credit + @accounts.values().sum(account => account.from_credit)
  claim every method except [charge] { @billed() == (old self).billed() }
  claim every method except [earn, repay, book_waiting] { @work() == (old self).work() }

// All the costs that tasks were charged for their bytes, before rounding, in fractions of a unit.
pub spec fn Ledger.billed(self) -> Int {
  @accounts.values()
    .sum(account => (account.charged - account.while_waiting) * fractions_per_unit - account.change)
}

// All the work that was done, in spare time or by tasks.
pub spec fn Ledger.work(self) -> Int { @earned + @accounts.values().sum(account => account.worked) }

pub proof fn work_covers_paid_bills(books: Ledger) {
  require every task: Task { books.debt(task) == 0 }
  claim books.billed() <= books.work() * fractions_per_unit

  prove every task, account in books.accounts { account.debt == books.debt(task) }
}

pub fn Ledger.new() -> Ledger { Ledger {} }

pub fn Ledger.debt(self, task: Task) -> Int { @accounts.get(task)?.debt else 0 }

// Records work that was done in spare time.
pub fn Ledger.earn(edit self, work: Size) {
  claim @earned == old @earned + work and identical(@accounts, old @accounts)

  @earned += work
  @credit += work
}

// Adds an allocation's cost, in fractions of a unit, to the task's debt.
pub fn Ledger.charge(edit self, task: Task, bytes: Size, cost: Size) {
  claim 0 <= @debt(task) - (old self).debt(task) - cost / fractions_per_unit <= 1
  claim @billed() == (old self).billed() + cost
  claim @earned == old @earned and @credit == old @credit
  claim every other: Task { other == task or @debt(other) == (old self).debt(other) }

  edit account = @accounts.get_or_insert(task, Account {})
  units = (cost - account.change).ceil_div(fractions_per_unit)
  account = Account {
    ..account,
    allocated: account.allocated + bytes,
    charged: account.charged + units,
    debt: account.debt + units,
    change: account.change + units * fractions_per_unit - cost,
  }
}

// Pays as much of the task's debt as the credit covers, and returns what it still owes.
pub fn Ledger.spend_credit(edit self, task: Task) -> Int {
  claim result == max((old self).debt(task) - old @credit, 0) and result == @debt(task)
  claim @earned == old @earned and old @credit - @credit == (old self).debt(task) - result
  claim every other: Task { other == task or @debt(other) == (old self).debt(other) }

  edit account = @accounts.get(task) else return 0
  spent = min(account.debt, @credit)
  @credit -= spent
  account = Account {
    ..account,
    from_credit: account.from_credit + spent,
    debt: account.debt - spent,
  }

  account.debt
}

// Records work that the task did itself.
pub fn Ledger.repay(edit self, task: Task, work: Size) {
  require work <= @debt(task)
  claim @debt(task) == (old self).debt(task) - work
  claim @work() == (old self).work() + work
  claim @earned == old @earned and @credit == old @credit
  claim every other: Task { other == task or @debt(other) == (old self).debt(other) }

  edit account = @accounts.get(task) else return
  account = Account { ..account, worked: account.worked + work, debt: account.debt - work }
}

// Records work that the task did while it waited for room. It's charged for just that much, so the
// work pays no debt and earns no credit.
pub fn Ledger.book_waiting(edit self, task: Task, work: Size) {
  claim @work() == (old self).work() + work
  claim @earned == old @earned and @credit == old @credit
  claim every anyone: Task { @debt(anyone) == (old self).debt(anyone) }

  edit account = @accounts.get_or_insert(task, Account {})
  account = Account {
    ..account,
    charged: account.charged + work,
    worked: account.worked + work,
    while_waiting: account.while_waiting + work,
  }
}
