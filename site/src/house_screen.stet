// One house, as one of its housemates sees it.
import router
import widgets/dialog
import ../../src/housemates
import ../../src/houses { HouseView }
import ./amounts { rent_and_rooms }
import ./figures_card { FiguresCard }
import ./housemates_card { HousematesCard, InvitationCard }
import ./layout { Layout }
import ./methods { MethodLine }
import ./outcome_screen { RevealedHouse }
import ./progress { is_full }
import ./welcome { HowItWorks }

view HouseScreen(id: Text) at "/houses/{id}" in Layout {
  live house = await Server.houses.one(id)

  // Shows what the other housemates do, as they do it.
  task live { await Server.follow_changes() }

  <title>{@house.details.name}</title>
  <header>
    <hgroup>
      <h1>{@house.details.name}</h1>
      <p>{rent_and_rooms(@house.details.terms)}</p>
      <MethodLine details={@house.details}/>
    </hgroup>
    if @house.outcome is not none {
      <a class="button screen-only" href="/houses/{id}/again">"Start a new round"</a>
    }
    if @house.may_manage { <a class="button" href="/houses/{id}/edit">"Edit house"</a> }
    if @house.may_leave { <LeaveButton house={@house}/> }
  </header>
  match @house.outcome {
    some(outcome) => <RevealedHouse house={@house} outcome={outcome}/>
    none => <OpenHouse house={@house}/>
  }
}

view OpenHouse(house: HouseView) {
  <div class="open-house">
    <FiguresCard house={house}/>
    <div class="stack">
      if not is_full(house) and house.invitation_code is some(code) {
        <InvitationCard house_id={house.id} code={code}/>
      }
      <HousematesCard house={house}/>
    </div>
  </div>
  <HowItWorks/>
}

view LeaveButton(house: HouseView) {
  fn leave() {
    detail = "Any figures of yours are deleted, every confirmation is withdrawn, and you'll need a link to come back."
    if await dialog.confirm(
      "Leave {house.details.name}?",
      detail: detail,
      accept: "Leave",
      is_destructive: true,
    ) {
      await Server.housemates.leave(house.id)
      router.replace("/")
    }
  }

  <button class="ghost" on.click={await leave()}>"Leave house"</button>
}
