// Scenes run the real main on a simulated network, disk and clock. corners.tests has examples.
import server/scenarios
import ./account { joined }  // so that stet eval has it

// Starts the server and runs a scene.
pub fn play(scene: fn()) { scenarios.run(main, settings: scene_settings(), scene) }

// Put any settings that the server needs here, as in "LIMIT=5".
fn scene_settings() -> List<Text> {
  [
    "ADMIN_EMAIL=admin@example.com",
    "ADMIN_PASSWORD=a-password",
    "SMTP={scenarios.mail_relay_address("smtp")}",
    "MAIL_FROM=app@example.com",
    "SITE_URL=https://app.example",
  ]
}

// In this scene, `move_clock` changes the date on people's devices, and leaves the server's right.
pub fn play_with_a_steady_server(scene: fn()) {
  scenarios.run(steady_main, settings: scene_settings(), scene)
}

fn steady_main() -> u8 {
  with Clock = SteadyClock { date: Clock.now(), read_at: Clock.monotonic() } { _ = main() }
  0
}

data SteadyClock { date: Moment, read_at: MonotonicTime }

SteadyClock is Clock {
  fn now(self) -> Moment { @date + (Clock.monotonic() - @read_at) }
  fn monotonic(self) -> MonotonicTime { Clock.monotonic() }
  fn monotonic_micros(self) -> Int { Clock.monotonic_micros() }
}
