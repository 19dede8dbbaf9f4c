// The small pictures that several screens use. Each is decoration, beside words that say the same.
import icons { Icon }
import ../../share/street { Act }

pub view ActIcon(act: Act) {
  match act {
    :juggling => <JugglingBalls/>
    :music => <Icon name={icons.music}/>
    :magic => <Icon name={icons.wand_sparkles}/>
  }
}

// The icons have nothing for juggling, so this is drawn to match them.
view JugglingBalls() {
  <svg viewBox="0 0 24 24" width="24" height="24" fill="currentColor" aria-hidden="true">
    <circle cx="12" cy="5.5" r="3.8"/>
    <circle cx="5" cy="17.5" r="3.8"/>
    <circle cx="19" cy="17.5" r="3.8"/>
    <path
      d="M3.8 11q.4-2.2 2-4M20.2 11q-.4-2.2-2-4"
      fill="none"
      stroke="currentColor"
      stroke-width="1.8"
      stroke-linecap="round"
    />
  </svg>
}

pub view TopHat(...svg) {
  <svg class="top-hat" viewBox="0 0 48 48" aria-hidden="true" ...>
    <circle cx="18" cy="8" r="4.5" fill="#f2b632" stroke="#a86f0c"/>
    <circle cx="30" cy="11" r="4.5" fill="#f2b632" stroke="#a86f0c"/>
    <path d="M12 22h24l2 20q-14 6-28 0z" fill="#3a3044"/>
    <path d="M12 24h24l.7 7q-12.7 4-25.4 0z" fill="#c8402f"/>
    <ellipse cx="24" cy="22" rx="21" ry="5.5" fill="#54475f"/>
    <ellipse cx="24" cy="21.5" rx="12" ry="3" fill="#1d1723"/>
  </svg>
}
