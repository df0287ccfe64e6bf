// How a shutdown spends its time, so that every student who is reading gets their table.
//
// 1. At the signal, `announce` wakes the exams that are waiting for a line, and they end at once.
// 2. An exam whose lines have piled up answers them for `grace_period`, and then ends too.
// 3. Until only `listener_reserve` is left, the endings get past the replies that are still unread.
//    The listener waits for that, so delivery.stet doesn't.
// 4. The listener then cancels the connections that remain. One that has yet to begin sending its
//    ending gets `last_reply_timeout` for that.
import tasks
import server/listener

// From the signal to the exit.
pub const time_limit = 4s

const grace_period = 1s

// The listener chooses this, as `stet doc listener.Options.shutdown_timeout` says.
const listener_reserve = 600ms

const last_reply_timeout = 250ms

claim grace_period < time_limit - listener_reserve
claim last_reply_timeout < listener_reserve

pub const announcement = tasks.Notify.new()

// The listener leaves waiting connections alone until the busy ones have finished. So without this,
// one student who reads nothing would put off every table until the shutdown's last moments.
pub fn announce() {
  _ = Signal.wait_for_term()
  while not listener.is_draining() {
    if tasks.sleep(1ms) is not :woke { return }
  }

  announcement.wake_all()
}

// One exam's grace period, which runs from when that exam first notices the shutdown.
pub type Grace { began_at: MonotonicTime? = none }

pub fn Grace.new() -> Grace { Grace {} }

pub fn Grace.has_run_out(edit self) -> Bool {
  if not listener.is_draining() { return false }
  now = Clock.monotonic()
  began_at = @began_at else now
  @began_at = began_at
  now - began_at >= grace_period
}

// Lets a connection send its last reply, which being canceled would otherwise prevent.
pub fn even_if_canceled<E>(send: fn() fails E) {
  if tasks.is_canceled() { tasks.uncanceled(last_reply_timeout, send) } else { send() }
}
