// Tasks share one worker's generator, save its identifiers and restart it, as README.md tells them
// to. A save takes time, so the rows needn't be in the order that they were issued in.
import tasks
import tickid { Generator, Id, Layout, Refusal }

type Order {}

const epoch = Moment.from_seconds(1_798_761_600)
const layout = Layout.new(epoch, time_bits: 41, worker_bits: 10, counter_bits: 2)
const worker = 7

// What the clock says when a request comes, and how long its row takes to save. That's none if the
// row is lost, so that nobody ever sees its key.
data Request { clock_ms: u8, save_ms: u8? }

shared port Orders = Shard { issue, save, restart }

type Shard { generator: Generator<Order>, rows: List<Id<Order>> = [] }

fn Shard.issue(edit self, now: Moment) -> Id<Order> fails Refusal { @generator.issue(now) }

// Returns false if the table already has that key.
fn Shard.save(edit self, id: Id<Order>) -> Bool {
  if @rows.has(id) { return false }
  @rows.push(id)
  true
}

fn Shard.restart(edit self) {
  greatest = @rows.max() else return
  @generator = Generator.resume(layout, worker, greatest) catch _ { panic("the row is its own") }
}

with Orders = Shard { generator: Generator.new(layout, worker) }

// Serves the requests at the same time, and returns whether each saved row got a key of its own.
fn serve(requests: [Request]) -> Bool {
  is_unique = tasks.map(requests, request => {
    id = Orders.issue(epoch + Duration.from_ms(request.clock_ms))
    save_ms = request.save_ms else return true
    _ = tasks.sleep(Duration.from_ms(save_ms))
    Orders.save(id)
  })

  not is_unique.has(false)
}

test "a restart repeats no key when the first save was the slowest" {
  expect serve([Request { clock_ms: 0, save_ms: 50 }, Request { clock_ms: 0, save_ms: 5 }])
  Orders.restart()
  expect serve([Request { clock_ms: 0, save_ms: 5 }])
}

test "no key is saved twice, through clock steps, slow or lost saves, and restarts" (
  runs: List<List<Request>>,
) {
  for requests in runs {
    expect serve(requests)
    Orders.restart()
  }
}
