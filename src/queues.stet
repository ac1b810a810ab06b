// The accountants' reads, filings and withdrawals wait here for their turn, holding no connection.
// However many are asked for, they use 9 of a copy's 16 connections at most, which leaves the rest
// to checkout.
import error
import tasks
import server/db { Tx }
import server/http
import server/marks
import server/slots
import ./access { Accountant }

// `size` is how many run at once. Each kind has its own, so that a quick request doesn't wait for
// slow ones. The time limit includes the wait, and that of `filings` is as long as a transaction
// may take.
pub table Queue | size: Int | time_limit: Duration {
  pages         | 2         | 30s
  reports       | 3         | 3m
  filings       | 4         | 30m
}

// Add a queue's routes with these. A request with a time limit of its own also isn't one of the 512
// that the server runs at once, so those that wait don't keep checkout out.
pub fn Queue.options(self) -> http.Options { http.Options { time_limit: @time_limit } }

// Reads the database as it is when the request's turn comes.
pub fn Queue.read<R>(self, by: Accountant, work: marks.Snapshot<Tx, R>) -> R {
  @run(() => db.snapshot(tx => {
    by.check_again(edit tx)
    work(edit tx)
  }))
}

// Two of a district's reads join the queue at a time, so that it always has room for another's.
pub fn Queue.read_for<R>(self, district: Str, by: Accountant, work: marks.Snapshot<Tx, R>) -> R {
  when_free("{@name} of {district}", 2, () => @read(by, work))
}

// Runs `work` in a transaction that has the district's lock, so that its filings and withdrawals go
// one at a time, across all copies of the server. While another has the lock, this one keeps no
// place in the queue.
pub fn Queue.change_for<R>(self, district: Str, by: Accountant, work: marks.Change<Tx, R>) -> R {
  when_free("changes of {district}", 1, () => {
    loop {
      done = @run(() => db.transaction(tx => {
        by.check_again(edit tx)
        if try_lock_district(edit tx, district) { some(work(edit tx)) } else { none }
      }))

      if take done is some(answer) { return answer }
      if tasks.sleep(100ms) is not :woke { fail out_of_time() }
    }
  })
}

// Returns false at once if another copy has the lock, since waiting here would hold a connection.
fn try_lock_district(edit tx: Tx, district: Str) -> Bool {
  tx.execute_one<Bool>("""
    select pg_try_advisory_xact_lock(
      hashtextextended(current_schema() || ' filing ' || {district}, 0))
    """)
    == some(true)
}

fn Queue.run<R>(self, work: fn() -> R fails error.Error) -> R { when_free(@name, @size, work) }

// Waits until fewer than `size` calls with this name are running, or the request's time is up.
fn when_free<R>(name: Str, size: Int, work: fn() -> R fails error.Error) -> R {
  slots.run_when_free(name, () => size, forever, work) else fail out_of_time()
}

fn out_of_time() -> error.Error { error.new(503, "Its turn didn't come in time.") }
