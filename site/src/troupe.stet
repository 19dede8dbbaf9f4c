// The list of a corner's buskers, where the host adds and removes them.
import icons { Icon }
import widgets/dialog
import ../../share/corner { HouseBusker, max_buskers }
import ../../src/corners
import ../../src/lobby { Lobby, Person }
import ./initials { Initials }
import ./sitting_out { SitOut }
import ./takeover { AskToTakeOver }

pub view Troupe(id: Str, corner: Lobby) {
  live count = corner.people.size + corner.house.size
  live for_hire = HouseBusker.all.filter(busker => not corner.house.has(busker))

  <section class="card stack">
    <h2>"Buskers " <small class="muted">"{@count} of {max_buskers}"</small></h2>
    <ul class="list troupe" tabindex="-1">
      for person in corner.people {
        <PersonRow id={id} person={person} may_remove={corner.is_host and not person.is_you}/>
      }
      for busker in corner.house {
        <HouseRow id={id} busker={busker} may_remove={corner.is_host}/>
      }
    </ul>
    <SitOut id={id} corner={corner}/>
    if corner.is_host and @count < max_buskers and not @for_hire.is_empty() {
      <p class="muted">"Short of friends? A house busker plays by itself."</p>
      <div class="row">
        for busker in @for_hire {
          <button
            class="small"
            aria-label="Add {busker.title}"
            on.click={await Server.lobby.add_house_busker(id, busker)}
          >
            <Icon name={icons.plus}/>
            {busker.title}
          </button>
        }
      </div>
    }
    <AskToTakeOver id={id} corner={corner}/>
  </section>
}

view PersonRow(id: Str, person: Person, may_remove: Bool) {
  <li>
    <Initials name={person.name}/>
    <div>
      <strong>{person.name}</strong> if person.is_you { <span class="muted">" (you)"</span> }
    </div>
    if person.is_sitting_out { <span class="badge">"Sitting out"</span> }
    if person.is_host { <span class="badge primary">"Host"</span> }
    if may_remove {
      <RemoveButton
        name={person.name}
        on.click={
          detail = "The corner's code will change, so they'll need a new invitation."
          if await dialog.confirm(
            "Remove {person.name}?",
            detail: detail,
            accept: "Remove",
            is_destructive: true,
          ) {
            await Server.corners.remove_person(id, person.id)
          }
        }
      />
    }
  </li>
}

view HouseRow(id: Str, busker: HouseBusker, may_remove: Bool) {
  <li>
    <Initials name={busker.shown_name()}/>
    <div><strong>{busker.title}</strong><small>"A house busker who {busker.manner}"</small></div>
    if may_remove {
      <RemoveButton
        name={busker.title}
        on.click={await Server.lobby.remove_house_busker(id, busker)}
      />
    }
  </li>
}

view RemoveButton(name: Str, ...button) {
  <button class="ghost icon small" aria-label="Remove {name}" ...><Icon name={icons.x}/></button>
}
