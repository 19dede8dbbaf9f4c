// The rules, which a visitor sees beside the sign-in form and a player can open from the top bar.
import icons { Icon }
import widgets/dialog
import ../../share/street { Passerby, Watched }
import ./drawings { TopHat }
import ./figure { Figure }

pub view HowToPlay() {
  <ol class="steps">
    <Step title="Build a crowd together">
      view picture() {
        <ul><Figure person={Passerby { favorite: :music, purse: 4 }} looks={1}/></ul>
      }
      "On your turn, play one of your three secret cards. That act's fans step out of the line and into the ring. A coat shows someone's favorite act, and a coin shows their purse."
    </Step>
    <Step title="Don't bore them">
      view picture() { <ul><Figure person={tired_of_juggling} looks={3}/></ul> }
      "Everyone in the ring watches every act, starting with the one that drew them in. The dots under them keep count. Play an act that they've already seen twice, and they leave with their purse."
    </Step>
    <Step title="Or pass the hat">
      view picture() { <TopHat/> }
      "That collects every purse and clears the ring. But half goes to the last other busker who performed, and you keep any odd coin. The most coins at sunset wins."
    </Step>
    <Step title="Hold a festival">
      view picture() { <Icon name={icons.trophy}/> }
      "Some seats are luckier than others, so the host can start a festival instead of a single day. It has one day for each busker, and everyone has each place in the order of play once. The most coins in all wins, and days won settle a tie. Latecomers watch, and a stand-in plays for anyone who leaves."
    </Step>
    <Step title="Sit out for a while">
      view picture() { <Icon name={icons.armchair}/> }
      "If you'll be away, press “Sit out” on the corner's screen, and nobody has to wait for you. You keep your place there, but only watch new days and festivals, which don't count for you in the league, until you press “Deal me in”. You still finish a day that you're already in. In a festival you keep your seat and can still win, but start each later day on a break, so a stand-in will play your cards."
    </Step>
  </ol>
}

const tired_of_juggling = Passerby {
  favorite: :juggling,
  purse: 6,
  place: :in_ring(Watched { juggling: 2, magic: 1 }),
}

view Step(title: Str, picture: view(), children: view()) {
  <li>
    <div class="picture" aria-hidden="true">picture()</div>
    <div><h3>{title}</h3><p>children()</p></div>
  </li>
}

pub view HowToPlayButton() {
  var is_open = false

  <button class="ghost" aria-label="How to play" on.click={@is_open = true}>
    <Icon name={icons.book_open}/>
    <span class="wide-only">"How to play"</span>
  </button>
  if @is_open {
    <dialog.Dialog class="rules" aria-label="The rules" on.close={@is_open = false}>
      // The focus would otherwise start at the button, and scroll a phone past the first step.
      <h2 tabindex="-1" autofocus>"How to play"</h2>
      <HowToPlay/>
      <p class="muted">
        "A tip: after you perform, you're only paid if the very next busker passes the hat. So leave them a crowd that's too good, or too restless, to play on to."
      </p>
      <footer><button class="primary" on.click={@is_open = false}>"Got it"</button></footer>
    </dialog.Dialog>
  }
}
