// The time that's left for a turn.
import icons { Icon }
import ../../src/stand_in
import ./words

// What a clock said, and when that was by the monotonic one.
data Reading { date: Moment, at: MonotonicTime }

fn Reading.date_at(self, now: MonotonicTime) -> Moment { @date + (now - @at) }

// The device's date may be minutes out, and may be changed at any time. So this asks the server for
// the time, and counts on from there by the monotonic clock.
pub view Countdown(due: Moment) {
  var now = Clock.monotonic()
  var server_clock: Reading? = none
  var device_clock = Reading { date: Clock.now(), at: Clock.monotonic() }

  task ask_the_time {
    restart on @device_clock

    var patience = 500ms
    loop {
      asked_at = Clock.monotonic()
      date = await Server.stand_in.time() catch _ {
        await sleep(2s)
        continue
      }

      // The server read its clock after we asked, so a slow answer only makes the time look short.
      // We then ask again, and settle for less each time, in case the connection is always slow.
      @server_clock = Reading { date, at: asked_at }
      if Clock.monotonic() - asked_at <= patience { return }
      patience = patience * 2
    }
  }

  task tick {
    restart on due

    loop {
      @now = Clock.monotonic()

      // The monotonic clock may stop while a device sleeps, which looks just like a change of date.
      // So once the two part company, only the server can say which is right.
      if not (-500ms <= Clock.now() - @device_clock.date_at(@now) <= 500ms) {
        @server_clock = none
        @device_clock = Reading { date: Clock.now(), at: @now }
      }

      await sleep(500ms)
    }
  }

  left = due - (@server_clock else return).date_at(@now)

  <span class="badge countdown" class.danger={left <= 10s} role="timer">
    <Icon name={icons.timer}/>"{words.time_left(left)} left"
  </span>
}
