// The small pictures that several screens use. Each is decoration, beside words that say the same.
import icons { Icon }
import ../../share/street { Act }

pub view ActIcon(act: Act) {
  match act {
    :juggling => <JugglingBalls/>
    :music => <Icon name={icons.music}/>
    :magic => <Icon name={icons.wand_sparkles}/>
  }
}

// The icons have nothing for juggling, so this is drawn to match them.
view JugglingBalls() {
  <svg viewBox="0 0 24 24" width="24" height="24" fill="currentColor" aria-hidden="true">
    <circle cx="12" cy="5.5" r="3.8"/>
    <circle cx="5" cy="17.5" r="3.8"/>
    <circle cx="19" cy="17.5" r="3.8"/>
    <path
      d="M3.8 11q.4-2.2 2-4M20.2 11q-.4-2.2-2-4"
      fill="none"
      stroke="currentColor"
      stroke-width="1.8"
      stroke-linecap="round"
    />
  </svg>
}

pub view TopHat() { <img class="top-hat" src="/icon.svg" alt=""/> }
