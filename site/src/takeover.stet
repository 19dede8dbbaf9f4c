// Asking to take over from a host who has gone missing, and objecting to that.
import locale
import widgets/dialog
import ../../share/corner { takeover_days }
import ../../src/lobby { Lobby }
import ../../src/takeover { Request }

pub view AskToTakeOver(id: Str, corner: Lobby) {
  if not corner.is_host and corner.takeover is none {
    <div class="row">
      <span class="muted">"Has the host gone missing?"</span>
      <button
        class="small end"
        on.click={
          if await dialog.confirm(
            "Ask to take over {corner.name}?",
            detail: "You'll become its host in {takeover_days} days. Everyone here will see that you've asked, and any of them can cancel it.",
            accept: "Ask",
          ) {
            await Server.takeover.ask(id)
          }
        }
      >
        "Ask to take over"
      </button>
    </div>
  }
}

// Each of a corner's screens draws this, so that nobody misses their chance to object.
pub view TakeoverBanner(id: Str, corner: Lobby) {
  if corner.takeover is some(request) {
    <div class="card day-banner takeover" role="status">
      <TakeoverNotice request={request}/>
      <button on.click={await Server.takeover.cancel(id)}>"Cancel the request"</button>
    </div>
  }
}

pub view TakeoverNotice(request: Request, ...p) {
  <p ...>
    <strong><span class="asker">{request.asker}</span>" has asked to take over as host."</strong>
    " That takes effect on {locale.date_time(request.due)}, unless someone cancels it."
  </p>
}
