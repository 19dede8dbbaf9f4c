// One passerby. Their coat has the color and the sign of their favorite act.
import ../../share/street { Act, Passerby, Watched }
import ./drawings { ActIcon }
import ./words

// `looks` picks their face and hair, and means nothing in the game.
pub view Figure(person: Passerby, looks: Int) {
  <li
    class="figure act-{person.favorite.name}"
    class.waiting={person.place is :in_line}
    class.tired-of-juggling={person.is_bored_by(:juggling)}
    class.tired-of-music={person.is_bored_by(:music)}
    class.tired-of-magic={person.is_bored_by(:magic)}
  >
    <span class="sr-only description">{words.describe(person)}</span>
    <div class="body" aria-hidden="true">
      <Body looks={looks}/>
      <span class="emblem"><ActIcon act={person.favorite}/></span>
      <span class="coin purse">"{person.purse}"</span>
    </div>
    if person.place is :in_ring(watched) { <Tally watched={watched}/> }
  </li>
}

// A dot for each time that they've seen each act.
view Tally(watched: Watched) {
  <div class="tally" aria-hidden="true">
    for act in Act.all {
      <span class="act-{act.name} times-{watched.times(act)}">
        <ActIcon act={act}/><i></i><i></i>
      </span>
    }
  </div>
}

const skins: [Literal; 5] = ["#f6d3b3", "#8d5a3b", "#e8b48a", "#5f3c28", "#c98f63"]

const hair_colors: [Literal; 7] = [
  "#33261f", "#b5532a", "#1d1a20", "#d9b45a", "#8f8a94", "#cfcbc6", "#2b2230",
]

// The lists' lengths have no factor in common, so neighbors never look alike.
const hairstyles: [Literal; 6] = [
  "M18 20a12 13 0 0 1 24 0q-7-2-10-7q-5 6-14 7z",
  "M16 33V19a14 13 0 0 1 28 0v14h-5V17q-9 0-13-4q-2 3-5 4v16z",
  "M13 17h34v-3h-6V4q-11-3-22 0v10h-6z",
  "M18 19a12 12 0 0 1 24 0q-12-8-24 0zM25 5a5 5 0 1 0 10 0a5 5 0 1 0-10 0z",
  "M18 17a12 11 0 0 1 24-3h8v3z",
  "M18 24a7 7 0 0 1-1-12a8 8 0 0 1 13-6a8 8 0 0 1 13 6a7 7 0 0 1-1 12q0-10-12-10t-12 10z",
]

view Body(looks: Int) {
  skin = skins[looks % skins.size]

  <svg class="person" viewBox="0 0 60 84">
    <ellipse cx="30" cy="81" rx="17" ry="3" fill="#0003"/>
    <path
      d="M24 66v13h-3M36 66v13h3"
      fill="none"
      stroke="#3a3044"
      stroke-width="5"
      stroke-linecap="round"
      stroke-linejoin="round"
    />
    <circle cx="11" cy="60" r="3.5" fill={skin}/>
    <circle cx="49" cy="60" r="3.5" fill={skin}/>
    <path class="coat" d="M8 57q1-24 22-25q21 1 22 25h-6l1 12H13l1-12z"/>
    <circle cx="30" cy="21" r="12" fill={skin}/>
    <path
      d="M25.5 21v1M34.5 21v1M26.5 26.5q3.5 3 7 0"
      fill="none"
      stroke="#241a17"
      stroke-width="1.8"
      stroke-linecap="round"
    />
    <path d={hairstyles[looks % hairstyles.size]} fill={hair_colors[looks % hair_colors.size]}/>
  </svg>
}
