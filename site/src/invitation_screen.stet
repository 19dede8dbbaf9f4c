// Where an invitation's link leads. A visitor signs in first, and then comes back here.
import router
import ../../src/corners
import ./drawings { TopHat }
import ./layout { Shell }

view InvitationScreen(code: Text) at "/join/{code}" in Shell {
  live invitation = await Server.corners.invitation(code)

  <title>"Join {@invitation.name}"</title>
  <main class="flow narrow">
    <div class="card stack notice">
      <TopHat/>
      <p class="muted">"You're invited to busk at"</p>
      <h1>{@invitation.name}</h1>
      <p>
        "It's {@invitation.host}'s corner, with {@invitation.buskers.with_noun("busker", "buskers")} so far."
      </p>
      if @invitation.joined_id is some(id) {
        <a class="button primary" href="/corners/{id}">"You're already on it. Go there"</a>
      } else if @invitation.is_full {
        <p class="alert warning">"That corner is full."</p>
      } else {
        <button
          class="primary"
          on.click={
            id = await Server.corners.join(code)
            router.replace("/corners/{id}")
          }
        >
          "Join the corner"
        </button>
      }
    </div>
  </main>
}
