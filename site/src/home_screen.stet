// The first screen: the corners that someone is on, and the way to another.
import ../../src/corners { ListedCorner }
import ./layout { Field, Shell }

view HomeScreen() at "/" in Shell {
  live mine = await Server.corners.mine()

  <main class="flow">
    <h1>"Your corners"</h1>
    if @mine.is_empty() {
      <p class="empty">"You aren't on a corner yet. Open one, and invite your friends."</p>
    } else {
      <ul class="corner-cards">
        for corner in @mine { <CornerCard corner={corner}/> }
      </ul>
    }
    <form
      class="card"
      on.submit={
        _ = await Server.corners.open(form)
        form.reset()
      }
    >
      <Field label="Name your corner" name="name" placeholder="Market Square" required/>
      <button class="primary">"Open a corner"</button>
    </form>
  </main>
}

view CornerCard(corner: ListedCorner) {
  <li class="card corner-card">
    <h3>{corner.name}</h3>
    <p class="muted">{corner.buskers.join(", ")}</p>
  </li>
}
