// The screens where a host sets up a house, and edits or deletes it.
import editing { Draft }
import router
import widgets/dialog
import ../../share/terms { Details, min_rooms }
import ../../src/houses
import ./house_form { HouseFields }
import ./layout { Layout }
import ../../src/account

view NewHouseScreen() at "/new" in Layout {
  // A visitor is refused this, and so signs in before they fill in the form.
  live _name = await Server.account.my_name()

  <NewHouseForm earlier={none}/>
}

view NewRoundScreen(id: Text) at "/houses/{id}/again" in Layout {
  live house = await Server.houses.one(id)

  <NewHouseForm earlier={@house.details}/>
}

view NewHouseForm(earlier: Details?) {
  var draft = Draft<Details>.blank().preset((edit new) => match earlier {
    some(details) => new.set(details)
    none => {
      for id in 0..min_rooms { new.terms.rooms.add().id.set(id) }
    }
  })

  <title>"Set up a house"</title>
  <div class="stack one-column">
    <hgroup>
      <h1>"Set up a house"</h1>
      <p>"You'll be its host. Next you invite the others, and answer just as they do."</p>
    </hgroup>
    <form
      class="card"
      edits={edit @draft}
      key={1}
      on.submit={
        id = await Server.houses.create(form)
        router.push("/houses/{id}")
      }
    >
      <HouseFields details={edit @draft}/>
      <p>"Everyone who joins the house will see your email address."</p>
      <footer>
        <button type="button" on.click={router.return_to("/")}>"Cancel"</button>
        <button class="primary">"Create house"</button>
      </footer>
    </form>
  </div>
}

view EditHouseScreen(id: Text) at "/houses/{id}/edit" in Layout {
  live details = await Server.houses.to_edit(id)
  var draft = Draft.of(@details)

  fn delete() {
    detail = "It goes for all of your housemates, along with their figures."
    if await dialog.confirm(
      "Delete {@details.name}?",
      detail: detail,
      accept: "Delete",
      is_destructive: true,
    ) {
      await Server.houses.delete(id)
      router.replace("/")
    }
  }

  <title>"Edit {@details.name}"</title>
  <div class="stack one-column">
    <div class="row">
      <h1>"Edit the house"</h1>
      <button class="ghost danger end" on.click={await delete()}>"Delete house"</button>
    </div>
    <form
      class="card"
      edits={edit @draft}
      key={id}
      on.submit={
        await Server.houses.update(id, form)
        router.return_to("/houses/{id}")
      }
    >
      <HouseFields details={edit @draft}/>
      if @draft.terms.value() != @details.terms {
        <p class="alert warning">
          "Changing the rent or the rooms clears everyone's figures, so they'll have to answer again."
        </p>
      } else if @draft.method.value() != @details.method {
        <p class="alert warning">
          "Changing the method keeps everyone's figures, but withdraws every confirmation, including yours."
        </p>
      } else if @draft.is_rounded.value() != @details.is_rounded {
        <p class="alert warning">
          "Turning rounding on or off keeps everyone's figures, but withdraws every confirmation, including yours."
        </p>
      }
      <footer>
        <button type="button" on.click={router.return_to("/houses/{id}")}>"Cancel"</button>
        <button class="primary">"Save"</button>
      </footer>
    </form>
  </div>
}
