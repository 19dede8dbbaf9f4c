// A corner's talk, which is the same before, during and after a day.
import icons { Icon }
import json { Json }
import storage
import ../../src/patter { Said }

// What's been typed and not sent. Each corner has its own.
data Unsent { by_corner: Map<Text, Text> = Map() }
Unsent is Json

live unsent = storage.slot("unsent patter", Unsent {}, shows_notice: false)

// The box is tied to this, since the page would otherwise report its text as lost with the box.
var typed = ""

fn keep(id: Text, text: Text) {
  @unsent.change(it => {
    if text.is_empty() { _ = it.by_corner.swap_remove(id) } else { it.by_corner[id] = copy text }
  })
}

pub view PatterBox(id: Str, remarks: [Said]) {
  live kept = @unsent.value.by_corner.get(id) else ""

  task show_what_is_kept {
    restart on @kept

    @typed = @kept
  }

  <section class="card patter" aria-label="Patter">
    <h2>"Patter"</h2>
    <div class="remarks" role="log" tabindex="0">
      <div>
        if remarks.is_empty() {
          <p class="muted">"Talk them into it. Nobody has to keep a promise."</p>
        }
        for said in remarks {
          <p><strong class.primary={said.is_yours}>"{said.name}: "</strong>{said.text}</p>
        }
      </div>
    </div>
    <form
      on.submit={
        sent = copy @typed
        await Server.patter.say(id, form)
        if @unsent.value.by_corner.get(id) == sent { keep(id, "") }
        form.reset()
      }
    >
      <div>
        <input
          name="text"
          value={edit @typed}
          on.input={keep(id, value)}
          aria-label="Say something"
          placeholder="Say something"
          required
          autocomplete="off"
        />
      </div>
      <button class="icon" aria-label="Send"><Icon name={icons.send}/></button>
    </form>
  </section>
}
