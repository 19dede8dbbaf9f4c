// A few passersby on a sunny street, to brighten the first screen.
import ../../share/street { Passerby }
import ./figure { Figure }
import ./skyline { Skyline }

const strollers = [
  Passerby { favorite: :music, purse: 3 },
  Passerby { favorite: :juggling, purse: 5 },
  Passerby { favorite: :magic, purse: 9 },
  Passerby { favorite: :music, purse: 2 },
  Passerby { favorite: :juggling, purse: 4 },
]

pub view Promenade() {
  <div class="promenade" aria-hidden="true">
    <Skyline daylight_gone={0.4}/>
    <ul>
      for i, person in strollers key i { <Figure person={person} looks={i + 7}/> }
    </ul>
  </div>
}
