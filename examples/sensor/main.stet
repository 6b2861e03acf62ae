import io
import tasks
import tickid { Id, Layout, ReservingGenerator }

pub type Reading {}
pub data DamagedMark { text: Text }
pub type SetUpError = not_set_up | already_set_up

pub SetUpError is Shown {
  fn text(self) -> Text {
    match self {
      :not_set_up => "nothing is saved: the sensor's storage is missing, or it was never set up"
      :already_set_up => "the sensor is already set up"
    }
  }
}

pub const epoch = Moment.from_seconds(1_798_761_600)
pub const layout = Layout.new(epoch, time_bits: 41, worker_bits: 10, counter_bits: 12)
const no_mark = "new"  // What the file holds while there's no mark.

// Do this once, on purpose, and never because a start was refused: the storage may only be missing.
pub fn set_up() {
  io.update("mark", saved => {
    if saved is not none { fail SetUpError.already_set_up }
    copy no_mark.bytes
  })
}

// A missing or damaged file is refused, since to start afresh would repeat identifiers.
pub fn saved_mark() -> Id<Reading>? {
  text = io.read_text("mark") catch io.Error { reason: :missing, .. } { fail SetUpError.not_set_up }
  if text == no_mark { return none }
  Id<Reading>.parse(text) else fail DamagedMark { text }
}

// io.update is atomic and durable, and makes saves that overlap take turns.
pub fn save(mark: Id<Reading>) {
  io.update("mark", _ => max(mark, saved_mark() else mark).text().into_bytes())
}

pub fn start(worker: Int) -> ReservingGenerator<Reading> {
  match saved_mark() {
    some(mark) => ReservingGenerator.resume(layout, worker, mark, span: 1h)
    none => ReservingGenerator.new(layout, worker, span: 1h)
  }
}

pub fn label(edit sensor: ReservingGenerator<Reading>, now: Moment) -> Id<Reading> {
  sensor.issue(now) catch :unreserved(mark) {
    save(mark)
    sensor.confirm(mark)  // This has to come after the save has succeeded.
    sensor.issue(now)
  }
}

// Handles the news of a background save. It confirms the mark that's saved now, and not the one
// that the news is about, which a closing mark may have replaced.
pub fn confirm_saved(edit sensor: ReservingGenerator<Reading>) {
  mark = saved_mark() else return
  save(mark)  // This makes it durable, in case the save that wrote it failed or hasn't finished.
  sensor.confirm(mark)
}

// Unlike `save`, this replaces a greater mark. It never removes the file, which may be a link.
pub fn shut_down(edit sensor: ReservingGenerator<Reading>) {
  text = sensor.close()?.text() else no_mark
  io.update("mark", saved => {
    if saved is none { fail SetUpError.not_set_up }
    copy text.bytes
  })
}

fn main() {
  if Env.args() is ["set-up"] { return set_up() }

  var sensor = start(worker: 7)
  first = label(edit sensor, Clock.now())  // This saves a mark.

  // This needn't, and meanwhile another task saves the next mark in the background.
  mark = sensor.mark_to_save(Clock.now() + 1s)
  (second, _) = tasks.all(() => label(edit sensor, Clock.now() + 1s), () => save(mark))
  confirm_saved(edit sensor)

  shut_down(edit sensor)  // The sensor is restarted on purpose.
  sensor = start(worker: 7)
  third = label(edit sensor, Clock.now() + 2s)  // This is dated at its reading.

  sensor = start(worker: 7)                      // The sensor crashes, and resumes from its mark.
  fourth = label(edit sensor, Clock.now() + 3s)  // This is dated about an hour ahead.
  Console.print("{first} < {second} < {third} < {fourth}")
}
