// The time that's left for a turn.
import icons { Icon }
import ../../src/stand_in
import ./words

pub view Countdown(due: Moment) {
  var now: Moment? = none

  // This goes by the server's clock, since a device's may be minutes out.
  task tick {
    server_time = await Server.stand_in.time()
    asked_at = Clock.now()
    loop {
      @now = server_time + (Clock.now() - asked_at)
      await sleep(500ms)
    }
  }

  left = due - (@now else return)

  <span class="badge countdown" class.danger={left <= 10s} role="timer">
    <Icon name={icons.timer}/>"{words.time_left(left)} left"
  </span>
}
