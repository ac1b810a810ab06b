// The accountants' reads and filings wait here for their turn, holding no connection. However many
// are asked for, they use 9 of a copy's 16 connections at most, which leaves the rest to checkout.
import error
import server/db { Tx }
import server/http
import server/marks
import server/slots
import ./access { Accountant }

// `size` is how many run at once. Each kind has its own, so that a quick request doesn't wait for
// slow ones. The time limit includes the wait, and that of `filings` is as long as a transaction
// may take.
pub table Queue | size: Int | time_limit: Duration {
  pages         | 2         | 30s
  reports       | 3         | 3m
  filings       | 4         | 30m
}

// Add a queue's routes with these. A request with a time limit of its own also isn't one of the 512
// that the server runs at once, so those that wait don't keep checkout out.
pub fn Queue.options(self) -> http.Options { http.Options { time_limit: @time_limit } }

// Waits until fewer than `size` calls with this name are running, or the request's time is up.
pub fn when_free<R>(name: Str, size: Int, work: fn() -> R fails error.Error) -> R {
  slots.run_when_free(name, () => size, forever, work) else fail out_of_time()
}

pub fn out_of_time() -> error.Error { error.new(503, "Its turn didn't come in time.") }

pub fn Queue.run<R>(self, work: fn() -> R fails error.Error) -> R { when_free(@name, @size, work) }

// Reads the database as it is when the request's turn comes.
pub fn Queue.read<R>(self, by: Accountant, work: marks.Snapshot<Tx, R>) -> R {
  @run(() => db.snapshot(tx => {
    by.check_again(edit tx)
    work(edit tx)
  }))
}

// Two of a district's reads join the queue at a time, so that it always has room for another's.
pub fn Queue.read_for<R>(self, district: Str, by: Accountant, work: marks.Snapshot<Tx, R>) -> R {
  when_free("{@name} of {district}", 2, () => @read(by, work))
}
