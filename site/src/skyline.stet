// The houses behind the street, and a sun that crosses the sky as the day goes by.

data House { key x: Int, width: Int, height: Int, color: Literal }

const houses: [House; 9] = [
  House { x: 0, width: 110, height: 112, color: "#f0d9bd" },
  House { x: 110, width: 90, height: 92, color: "#e9c4b4" },
  House { x: 200, width: 120, height: 106, color: "#f4e6c8" },
  House { x: 320, width: 90, height: 86, color: "#d5dcc8" },
  House { x: 410, width: 110, height: 100, color: "#f0d0b0" },
  House { x: 520, width: 90, height: 88, color: "#dcd2dc" },
  House { x: 610, width: 110, height: 108, color: "#f4e6c8" },
  House { x: 720, width: 90, height: 84, color: "#e9c4b4" },
  House { x: 810, width: 110, height: 96, color: "#d5dcc8" },
]

// `daylight_gone` runs from 0 at the first turn to 1 at sunset.
pub view Skyline(daylight_gone: F64) {
  from_noon = 2.0 * daylight_gone - 1.0

  <div class="skyline" aria-hidden="true">
    <div class="dusk" style.opacity="{daylight_gone * daylight_gone * daylight_gone}"></div>
    <div
      class="sun"
      style.left="{18.0 + 74.0 * daylight_gone}%"
      style.top="{3.0 + 22.0 * from_noon * from_noon}%"
    ></div>
    <svg viewBox="0 0 920 130" preserveAspectRatio="none">
      for house in houses { <HouseFront house={house}/> }
    </svg>
  </div>
}

view HouseFront(house: House) {
  top = 130 - house.height

  <rect x={house.x} y={top} width={house.width} height={house.height} fill={house.color}/>
  <path d="M{house.x} {top}l12-13h{house.width - 24}l12 13z" fill="#b9806a"/>
  for column in 0..house.width / 30 {
    for storey in 0..2 {
      <rect
        x={house.x + house.width % 30 / 2 + 8 + 30 * column}
        y={top + 10 + 30 * storey}
        width="14"
        height="19"
        rx="2"
        fill="#fff9"
      />
    }
  }
}
