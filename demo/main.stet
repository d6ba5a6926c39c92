// Three workers move jobs from two queues into a sorted set, and prefer the urgent ones. The queues
// and the set know nothing of each other, and there's no lock order to get wrong.

import cores
import stm
import stm/bounded_queue { Queue }
import stm/sorted_set { SortedSet }

const job_count = 12

type Shop { urgent: Queue, routine: Queue, done: SortedSet, is_closed: stm.Cell }

// Each `push` sleeps while its queue is full.
fn Shop.submit_jobs(self) {
  var session = stm.Session.new()
  for job in 1..=job_count {
    queue = if job % 3 == 0 { @urgent } else { @routine }
    session.atomically(tx => queue.push(edit tx, job))
  }

  session.atomically(tx => tx.write(@is_closed, 1))
}

// Returns the next job, or none once the shop is closed and has no more. Otherwise it sleeps.
fn Shop.next_job(self, edit tx: stm.Tx) -> Int? {
  for queue in [@urgent, @routine] {
    if tx.maybe(inner => queue.pop(edit inner)) is some(job) { return job }
  }

  tx.retry_unless(tx.read(@is_closed) == 1)
  none
}

// A job leaves its queue and joins the set in one step, so nobody can see it in both or neither.
fn Shop.finish_one(self, edit tx: stm.Tx) -> Bool {
  job = @next_job(edit tx) else return false
  _ = @done.insert(edit tx, job)
  true
}

fn Shop.work(self) {
  var session = stm.Session.new()
  while session.atomically(tx => @finish_one(edit tx)) {}
}

fn main() {
  with stm.Memory = stm.new_memory() {
    shop = Shop {
      urgent: Queue.new(2),
      routine: Queue.new(2),
      done: SortedSet.new(job_count),
      is_closed: stm.Cell.new(0),
    }

    cores.each(4, core => if core == 0 { shop.submit_jobs() } else { shop.work() })
    Console.print("done: {stm.atomically(tx => shop.done.keys(edit tx))}")
  }
}
