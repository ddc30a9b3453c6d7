// Who is in a house, and the link that brings in the rest.
import avatar { Avatar }
import browser { window }
import icons { Icon }
import locale
import widgets/dialog
import ../../src/housemates
import ../../src/houses { Housemate, HouseView }
import ./layout { copy_text }
import ./progress { is_ready, waiting_for }

pub view HousematesCard(house: HouseView) {
  <section class="card stack">
    <hgroup>
      <h2>"Housemates"</h2>
      <p>{waiting_for(house)}</p>
    </hgroup>
    <ul class="list housemates">
      for person in house.housemates { <HousemateRow house={house} person={person}/> }
      for _ in house.housemates.size..house.details.terms.rooms.size {
        <li class="muted">
          <span class="avatar vacant"></span><div class="name">"Not joined yet"</div>
        </li>
      }
    </ul>
  </section>
}

view HousemateRow(house: HouseView, person: Housemate) {
  fn remove() {
    detail =
      "This deletes their figures, withdraws every confirmation and replaces the invitation link."
    if await dialog.confirm(
      "Remove {person.name}?",
      detail: detail,
      accept: "Remove",
      is_destructive: true,
    ) {
      await Server.housemates.remove(house.id, person.id)
    }
  }

  <li>
    <Avatar name={person.name}/>
    <div>
      <Identity person={person}/>
      <small>
        if person.has_confirmed {
          <span class="status success">"Ready"</span>
        } else if person.has_answered {
          <span class="status warning">"Yet to confirm"</span>
        } else {
          <span class="status">"Still thinking"</span>
        }
      </small>
    </div>
    if house.may_manage and not person.is_host {
      <button class="ghost icon" aria-label="Remove {person.name}" on.click={await remove()}>
        <Icon name={icons.x}/>
      </button>
    }
  </li>
}

// The people whom a confirmation would be for. `children` say what it means.
pub view PeopleToConfirm(house: HouseView, children: view()) {
  <div class="stack to-confirm">
    <p>children() " Anyone can take any name, so check their email addresses."</p>
    if not is_ready(house) and house.someone_left_at is some(moment) {
      <p class="alert warning">
        "A housemate left or was removed on {locale.date_time(moment)}, so someone else may have their place."
      </p>
    }
    <ul class="list">
      for person in house.housemates {
        <li><Avatar name={person.name}/><div><Identity person={person}/></div></li>
      }
    </ul>
  </div>
}

view Identity(person: Housemate) {
  <span class="name">
    {person.name}
    if person.is_you { " (you)" } else if person.is_host { " (host)" }
  </span>
  <small class="address">{address_of(person)}</small>
}

pub fn address_of(person: Housemate) -> Text {
  person.address else "joined before addresses were shown"
}

pub view InvitationCard(house_id: Str, code: Str) {
  var origin = ""
  live link: Text = "{@origin}/join/{code}"

  // Only the browser knows this, and the server may be the first to draw the view.
  task find_origin { @origin = window.origin }

  fn replace_link() {
    detail = "The old one stops working. Everyone who has joined stays."
    if await dialog.confirm("Replace the link?", detail: detail, accept: "Replace") {
      await Server.housemates.replace_link(house_id)
    }
  }

  <section class="card stack">
    <hgroup>
      <h2>"Invite the others"</h2>
      <p>
        "Send this link to your housemates only. Anyone who has it can take a place, and so see your email addresses."
      </p>
    </hgroup>
    <input aria-label="Invitation link" readonly value={@link}/>
    <div class="row">
      <button on.click={await copy_text(@link, "The link")}>
        <Icon name={icons.link}/>"Copy link"
      </button>
      <button class="ghost" on.click={await replace_link()}>"Replace link"</button>
    </div>
  </section>
}
