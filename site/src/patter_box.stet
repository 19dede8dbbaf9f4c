// A corner's talk, which is the same before, during and after a day.
import icons { Icon }
import ../../src/patter

pub view PatterBox(id: Str) {
  live remarks = Server.patter.list(id)

  <section class="card" aria-label="Patter">
    <h2>"Patter"</h2>
    <div class="remarks" role="log" tabindex="0">
      <div>
        if @remarks?.is_empty() == true {
          <p class="muted">"Talk them into it. Nobody has to keep a promise."</p>
        }
        for said in @remarks else [] {
          <p><strong class.primary={said.is_yours}>"{said.name}: "</strong>{said.text}</p>
        }
      </div>
    </div>
    <form
      on.submit={
        await Server.patter.say(id, form)
        form.reset()
      }
    >
      <div>
        <input
          name="text"
          aria-label="Say something"
          placeholder="Say something"
          required
          autocomplete="off"
        />
      </div>
      <button class="icon" aria-label="Send"><Icon name={icons.send}/></button>
    </form>
  </section>
}
