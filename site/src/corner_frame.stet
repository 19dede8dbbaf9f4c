// What stays in place as someone goes from one of a corner's screens to another.
import ../../src/patter
import ./layout { Shell }
import ./patter_box { PatterBox }

// A day's start changes everyone's screen, which would take a field from under whoever is typing in
// it. So a field belongs here, and not in a screen.
pub view CornerFrame(id: Text, children: view()) at "/corners/{id}" in Shell {
  live remarks = await Server.patter.list(id)

  <main class="corner-frame">
    children()
    <PatterBox id={id} remarks={@remarks}/>
  </main>
}

pub type ScreenKind = corner | day

// Each screen in the frame is one of these. It holds three parts, whose classes are `top`,
// `main-column` and `side-column`, and corner_frame.css places them and the chat.
pub view Screen(kind: ScreenKind, children: view(), ...div) {
  <div class="screen" data-kind={kind.name} ...>children()</div>
}
