// What stays in place as someone goes from one of a corner's screens to another.
import ../../src/patter
import ./layout { Shell }
import ./patter_box { PatterBox }

// A day's start changes everyone's screen, which would take a field from under whoever is typing in
// it. So a field belongs here, and not in a screen.
pub view CornerFrame(id: Text, children: view()) at "/corners/{id}" in Shell {
  live remarks = await Server.patter.list(id)

  <main class="corner-frame">
    children()
    <PatterBox id={id} remarks={@remarks}/>
  </main>
}
