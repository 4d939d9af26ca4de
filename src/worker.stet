// Three tasks run side by side: one reads the input, one owns the state and sorts, and one prints.
// So calls are still taken in while whoever reads the notices is slow.
import clock
import io
import queue
import tasks
import ./sorter { Duty, Sorter }
import ./storage { Storage }

const inbox_capacity = 20_000

// The pause after a round that took input. In a flood, each revision then covers many calls.
const gathering_time = 100ms

// What the other two tasks tell the one that sorts.
type News =
  | line(List<u8>)
  | input_ended(io.Error?)
  | canceled
  | printed(Size)
  | output_failed(io.Error)

// Notices on their way to be printed.
data Batch { text: Text, count: Size }

shared port Inbox = queue.Queue<News> { handle }
shared port Outgoing = queue.Queue<Batch> { handle }

fn inbox(take request: queue.Request<News>) -> queue.Response<News> { Inbox.handle(request) }

fn outgoing(take request: queue.Request<Batch>) -> queue.Response<Batch> {
  Outgoing.handle(request)
}

type Worker {
  desk: Sorter,
  store: Storage,
  started: MonotonicTime,
  lines_read: Int = 0,
  lines_refused: Int = 0,
  is_reading: Bool = true,
  is_canceled: Bool = false,
  input_error: io.Error? = none,
  output_error: io.Error? = none,
}

// Works until the input ends or the task is canceled, and then finishes with the lines that it has
// read, and at the input's end with the checks that they request. Returns how many it refused.
pub fn run(take desk: Sorter, take store: Storage) -> Int {
  var worker = Worker { desk, store, started: Clock.monotonic() }
  with Inbox = queue.Queue<News>.new(inbox_capacity), Outgoing = queue.Queue<Batch>.new(1) {
    tasks.cancel_when(
      () => tasks.uncanceled(forever, () => tasks.cancel_when(() => worker.sort(), print_batches)),
      listen,
    )
  }

  if worker.input_error is some(error) { fail error }
  worker.lines_refused
}

// A cancel may come after the input has ended, while requested checks are still going out.
fn listen() {
  read_lines()
  _ = tasks.sleep(forever)
  tell(:canceled)
}

fn read_lines() {
  io.each_stdin_line(line => tell(:line(copy line))) catch e {
    return tell(:input_ended(if tasks.is_canceled() { none } else { e }))
  }

  tell(:input_ended(none))
}

fn print_batches() {
  while queue.pop(outgoing) is :ok(batch) {
    io.write_stdout(batch.text) catch e {
      tell(:output_failed(e))
      continue
    }

    tell(:printed(batch.count))
  }
}

// A line that has been read can't be read again, so a cancel mustn't drop it. This only fails if
// the sorting has failed, and that's reported.
fn tell(take news: News) { _ = tasks.uncanceled(forever, () => queue.put(inbox, news)) }

fn Worker.sort(edit self) {
  @run_rounds() catch e {
    queue.close(inbox)
    fail e
  }
}

fn Worker.run_rounds(edit self) {
  // It doesn't finish while it owes anyone a check, unless it was canceled or its input failed.
  claim if succeeds {
    not @desk.has_requests() or @is_canceled or @input_error is not none
  }

  @run_round()
  while @is_reading or @desk.is_printing or @is_finishing_requests() {
    @wait_for_work()
    @run_round()
  }

  // This records that all was printed, so that the next run repeats nothing.
  @save()
}

// With the input closed nobody could answer a routine check. Requested ones outlast it, but they
// may take minutes, so a cancel or a failure to read leaves them for the next run.
fn Worker.duty(self) -> Duty {
  if @is_reading { return :all_checks(Clock.now()) }
  if @is_canceled or @input_error is not none { :no_checks } else { :requested_checks }
}

fn Worker.is_finishing_requests(self) -> Bool {
  @duty() is :requested_checks and @desk.has_requests()
}

fn Worker.run_round(edit self) {
  // Nothing is announced until it's saved, so a crash can't take back what a crew has been told.
  claim before Worker.start_printing(worker) {
    last Storage.save(_, saved) returned _
      and saved.outbox == worker.desk.outbox
      and saved.requests == worker.desk.requests
  }

  // Every round leaves the tickets up to date with all the reports that it has read.
  claim if succeeds { not @desk.is_stale }

  lines_before = @lines_read
  for news in take queue.drain(inbox) { @hear(news) }
  @desk.run_checks(@duty(), @uptime())

  // Without this step, the claim above takes a long search.
  prove not @desk.is_stale

  has_new_input = @lines_read > lines_before
  has_new_batch = not @desk.is_printing and not @desk.outbox.waiting.is_empty()
  if has_new_input or has_new_batch { @save() }
  if @output_error is some(error) { fail error }
  if has_new_batch { @start_printing() }
  if has_new_input { _ = tasks.sleep(gathering_time) }
}

fn Worker.save(self) { @store.save(@desk.snapshot()) }

fn Worker.wait_for_work(self) {
  next_due = @desk.next_due(@duty(), @uptime())
  timeout = if next_due is some(due) { due - @uptime() } else { forever }
  _ = tasks.limit_waits(timeout, () => queue.wait_for_item(inbox))
}

fn Worker.uptime(self) -> Duration { clock.since(@started) }

fn Worker.hear(edit self, take news: News) {
  match take news {
    :line(line) => {
      @lines_read += 1
      if not @desk.read_line(line, @lines_read, Clock.now()) { @lines_refused += 1 }
    }
    :input_ended(error) => {
      @is_reading = false
      @input_error = error
    }
    :canceled => @is_canceled = true
    :printed(count) => @desk.mark_delivered(count, @uptime())
    :output_failed(error) => @output_error = error
  }
}

fn Worker.start_printing(edit self) {
  batch = Batch { text: @desk.outbox.text(), count: @desk.outbox.waiting.size }
  if not queue.try_put(outgoing, batch) { panic("only one batch is out at a time") }
  @desk.mark_printing()
}
