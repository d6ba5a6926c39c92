// Times three kinds of work as an ordinary caller would write them: a bank, a sorted set and a
// pipeline of queues. Name some of `bank1`, `bank4`, `set1`, `set4` and `jobs` to run only those.

import cores
import random
import stm { Cell, Cells, Session, Tx }
import stm/bounded_queue { Queue }
import stm/sorted_set { SortedSet }
import ../test/common { add, check, total }

const bank_transactions = 20_000_000
const account_count = 10_000
const busy_account_count = 16
const audit_period = 100_000
const first_balance = 1000

const set_operations = 2_000_000
const key_count = 200_000

const job_count = 1_000_000
const queue_capacity = 1024

type Order = compare(Cell, Cell) | deposit(Cell) | transfer(Cell, Cell)

fn random_order(edit rng: random.Rng, accounts: Cells) -> Order {
  choices = if rng.below(10) == 0 { busy_account_count } else { account_count }
  first = accounts.at(rng.below(choices))
  match rng.below(5) {
    0 | 1 => :compare(first, accounts.at(rng.below(choices)))
    2 => :deposit(first)
    else => :transfer(first, accounts.at(rng.below(choices)))
  }
}

// Returns how much money the order added to the bank.
fn carry_out(edit tx: Tx, order: Order) -> Int {
  match order {
    :compare(first, second) => _ = tx.read(first) + tx.read(second)
    :deposit(account) => add(edit tx, account, 1)
    :transfer(from, to) => {
      add(edit tx, from, -1)
      add(edit tx, to, 1)
    }
  }

  Int(order is :deposit(_))
}

fn run_bank(core_count: Int) {
  accounts = Cells.filled(account_count, first_balance)
  deposits = Cells.filled(core_count, 0)
  cores.each(core_count, core => {
    var session = Session.new(), rng = random.new(core), deposited = 0
    for step in 1..=bank_transactions / core_count {
      if step % audit_period == 0 {
        sum = session.atomically(tx => total(edit tx, accounts))
        check(sum >= account_count * first_balance + deposited, "an audit finds all the money")
        continue
      }

      order = random_order(edit rng, accounts)
      deposited += if rng.below(4) == 0 {
        stm.atomically(tx => carry_out(edit tx, order))
      } else {
        session.atomically(tx => carry_out(edit tx, order))
      }
    }

    session.atomically(tx => tx.write(deposits.at(core), deposited))
  })

  sum = stm.atomically(tx => total(edit tx, accounts) - total(edit tx, deposits))
  check(sum == account_count * first_balance, "no money is made or lost")
}

fn run_set(core_count: Int) {
  set = SortedSet.new(key_count)
  var filler = Session.new()
  for key in 0..key_count by 2 { _ = filler.atomically(tx => set.insert(edit tx, key)) }

  growths = Cells.filled(core_count, 0)
  cores.each(core_count, core => {
    var session = Session.new(), rng = random.new(core), growth = 0
    for _ in 0..set_operations / core_count {
      key = rng.below(key_count)
      match rng.below(10) {
        0 => growth += Int(session.atomically(tx => set.insert(edit tx, key)))
        1 => growth -= Int(session.atomically(tx => set.remove(edit tx, key)))
        else => _ = session.atomically(tx => set.has(edit tx, key))
      }
    }

    session.atomically(tx => tx.write(growths.at(core), growth))
  })

  size = stm.atomically(tx => set.keys(edit tx).size - total(edit tx, growths))
  check(size == key_count / 2, "no key is made or lost")
}

type Pipeline { urgent: Queue, routine: Queue, finished: Queue }

// A worker ends once it has passed this on.
const last_job = -1

fn Pipeline.produce(self) {
  var session = Session.new()
  for job in 0..job_count {
    queue = if job % 4 == 0 { @urgent } else { @routine }
    session.atomically(tx => queue.push(edit tx, job))
  }

  for _ in 0..2 { session.atomically(tx => @routine.push(edit tx, last_job)) }
}

fn Pipeline.move_job(self, edit tx: Tx) -> Int {
  job = tx.or_else(first => @urgent.pop(edit first), second => @routine.pop(edit second))
  @finished.push(edit tx, job)
  job
}

fn Pipeline.work(self) {
  var session = Session.new()
  while session.atomically(tx => @move_job(edit tx)) != last_job {}
}

fn Pipeline.consume(self) {
  var session = Session.new(), sum = 0
  for _ in 0..job_count + 2 { sum += session.atomically(tx => @finished.pop(edit tx)) }
  check(sum == job_count * (job_count - 1) / 2 + 2 * last_job, "each job arrives once")
}

fn run_jobs() {
  pipeline = Pipeline {
    urgent: Queue.new(queue_capacity),
    routine: Queue.new(queue_capacity),
    finished: Queue.new(queue_capacity),
  }

  cores.each(4, core => match core {
    0 => pipeline.produce()
    3 => pipeline.consume()
    else => pipeline.work()
  })
}

type Part = bank1 | bank4 | set1 | set4 | jobs

fn main() {
  names = Env.args()
  for part in Part.all {
    if not names.is_empty() and not names.any(name => name == part.name) { continue }
    start = Clock.monotonic()
    with stm.Memory = stm.new_memory() {
      match part {
        :bank1 => run_bank(1)
        :bank4 => run_bank(4)
        :set1 => run_set(1)
        :set4 => run_set(4)
        :jobs => run_jobs()
      }
    }

    Console.print("{part.name.pad_end(6)}{"{(Clock.monotonic() - start).ms()} ms".pad_start(10)}")
  }
}
