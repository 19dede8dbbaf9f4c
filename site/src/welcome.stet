// What a visitor sees, at whatever address they came to.
import router
import ./drawings { TopHat }
import ./how_to_play { HowToPlay }
import ./sign_in { SignInForm }

pub view Welcome() {
  <main class="welcome">
    <header>
      <TopHat/>
      <h1>"Pass the Hat"</h1>
      <p>
        "A street performance game for two to six buskers, one crowd, and a hat that has to be shared."
      </p>
    </header>
    <div class="stack entrance">
      if router.segments().first() == "join" {
        <p class="alert">
          "You've been invited to a corner. Sign in or create an account, and you'll come straight back to it."
        </p>
      }
      <SignInForm/>
    </div>
    <section aria-label="How to play"><HowToPlay/></section>
  </main>
}
