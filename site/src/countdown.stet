// The time that's left for a turn.
import icons { Icon }
import ../../src/stand_in
import ./words

pub view Countdown(due: Moment) {
  var device_time = Clock.now()

  // How far the server's clock is ahead of this device's, which may be minutes out.
  var server_lead: Duration? = none

  task compare_clocks {
    var patience = 500ms
    loop {
      asked_at = Clock.now()
      server_time = await Server.stand_in.time() catch _ {
        await sleep(2s)
        continue
      }

      // The server read its clock after we asked, so a slow answer only makes the time look short.
      // We then ask again, and settle for less each time, in case the connection is always slow.
      @server_lead = server_time - asked_at
      if Clock.now() - asked_at <= patience { return }
      patience = patience * 2
    }
  }

  task tick {
    loop {
      @device_time = Clock.now()
      await sleep(500ms)
    }
  }

  left = due - (@device_time + (@server_lead else return))

  <span class="badge countdown" class.danger={left <= 10s} role="timer">
    <Icon name={icons.timer}/>"{words.time_left(left)} left"
  </span>
}
