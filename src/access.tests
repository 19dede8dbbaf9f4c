import server/access_test { Customer }
import server/request_search
import server/scenarios { TestClient, anonymous }
import server/two_worlds
import ../share/corner { HouseBusker }
import ./account { joined, signed_in }
import ./corners
import ./days
import ./festivals
import ./main { play }
import ./people { invited }
import ./lobby
import ./scene_helpers { code_of, id_of, scene_of }
import ./stand_in
import ./patter
import ./takeover

// This fails if a user can see or change what's another's, or use what's only for staff. It finds
// each export by itself. What the app is meant to share is listed here.
test "each route keeps users apart" with scenarios {
  set_time_limit(5m)
  access_test.run(play, set_up_users, [
    :shared("/_calls/account/join"),
    :shared("/_calls/reset/*"),

    // An invitation works for whoever has it.
    :shared_input("POST /_calls/corners/invitation", "code"),
    :shared_input("POST /_calls/corners/join", "code"),
  ])
}

// The test above lets a `:shared` route send anything. This one plays a scene twice, changing only
// a secret, and fails if any route then sends an outsider something different.
test "only staff can tell what a member's email address is" with scenarios {
  set_time_limit(5m)
  two_worlds.run(play, worlds => {
    (admin, (bo, _)) = (signed_in("admin"), invited("bo"))
    _ = worlds.secretly_either(
      owner: admin,
      outsiders: [bo, anonymous()],
      () => admin.post_call(Server.people.invite("Ann", "ann@example.com", :member)),
      () => admin.post_call(Server.people.invite("Ann", "amy@example.com", :member)),
    )
  })
}

// The outsider is given every word in the scene, including the code, and joining with that is meant
// to show them the corner.
test "no outsider, even an admin, can tell that a day has started on a corner, or what's said there"
    with scenarios {
  set_time_limit(5m)
  two_worlds.run(
    play,
    worlds => {
      (ann, bo, admin) = (joined("ann"), joined("bo"), signed_in("admin"))
      id = ann.send(Server.corners.open("Market Square"))
      ann.send(Server.lobby.add_house_busker(id, :pip))
      _ = worlds.secretly(owner: ann, outsiders: [bo, admin, anonymous()], () => {
        ann.send(Server.patter.say(id, "Just us"))
        ann.post_call(Server.days.start(id))
      })

      removing = Server.corners.remove_person(id, id_of(ann, id, "ann"))
      for outsider in [copy bo, copy admin] {
        _ = outsider.post_call(removing)
        _ = outsider.post_call(Server.corners.leave(id, is_last: true))
      }
    },
    except: ["POST /_calls/corners/join"],
  )
}

test "no request breaks a rule" (seed: request_search.Seed) with scenarios {
  set_time_limit(5m)
  request_search.run(play, seed, set_up_users)
}

// List what a lower role may use after `except`, so that a route that's added later is refused too.
const only_for_admins = """
  /_calls/people/* except /_calls/people/list /_calls/people/invite /_calls/people/withdraw
  /_calls/people/set_disabled
  """

// This is called for each of two users, on one server. If the test can't make an export work, it
// prints a line to add here, and a release waits for that.
fn set_up_users(name: Str) -> Customer {
  (user, signed_out, admin) = (joined(name), joined("old-{name}"), signed_in("admin"))
  expect signed_out.post("/_calls/sign_out", "").status() == 204
  ((clerk, _), (leaver, leaver_id)) =
    (invited("clerk-{name}", :staff), invited("left-{name}", :staff))
  friend = set_up_a_day(user, name)
  set_up_festivals(user)
  set_up_leaving(user, friend)
  Customer {
    people: [user, friend],
    staff: [copy admin, copy clerk],  // They may see every user's data.
    staff_only: ["/_calls/people/*"],
    refused: [(signed_out, "/_calls/account/my_name"), (clerk, only_for_admins)],
    leavers: [(leaver, admin.new_call(Server.people.set_disabled(leaver_id, true)))],
  }
}

// Gives `host` a corner with one day over and another under way. Returns the friend who is playing.
fn set_up_a_day(host: TestClient, name: Str) -> TestClient {
  id = host.send(Server.corners.open("{name}'s corner"))
  (friend, guest) = (joined("friend-{name}"), joined("guest-{name}"))
  for invitee in [copy friend, guest] { _ = invitee.send(Server.corners.join(code_of(host, id))) }
  host.send(Server.corners.remove_person(id, id_of(host, id, "guest-{name}")))
  friend.send(Server.takeover.ask(id))
  host.send(Server.takeover.cancel(id))
  for choice in [true, false] { friend.send(Server.lobby.set_sitting_out(id, choice)) }
  host.send(Server.lobby.set_length(id, :lunch_hour))
  _ = host.send(Server.days.start(id))
  scene = scene_of(id, [copy host, copy friend])
  scene.draw_a_crowd()
  scene.seated[scene.current_seat()].send(scene.move(:pass_hat))
  scene.play_to_the_end()
  host.send(Server.stand_in.set_on_break(id, host.send(Server.days.start(id)), false))
  friend
}

// One festival is called off, and the next is left between its days, for the search to go on from.
fn set_up_festivals(host: TestClient) {
  id = host.send(Server.corners.open("A festive corner"))
  for busker in [HouseBusker.pip, :marlo] { host.send(Server.lobby.add_house_busker(id, busker)) }
  host.send(Server.lobby.set_length(id, :lunch_hour))
  for number in 1..=3 {
    if number == 3 {
      host.send(Server.festivals.start_day(id, 3))
    } else {
      _ = host.send(Server.festivals.start(id))
    }

    host.send(Server.stand_in.set_on_break(id, number, true))
    scenarios.wait(30s)
    if number == 1 { host.send(Server.festivals.call_off(id, 1)) }
  }
}

// Both ways of leaving. This corner has no day, so that the search can remove someone from it.
fn set_up_leaving(host: TestClient, friend: TestClient) {
  id = host.send(Server.corners.open("A spare corner"))
  _ = friend.send(Server.corners.join(code_of(host, id)))
  host.send(Server.corners.leave(id, is_last: false))
  friend.send(Server.corners.leave(id, is_last: true))
}
