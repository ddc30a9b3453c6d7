// Where an invitation link leads. A visitor signs in here, and is then offered a place.
import router
import ../../src/account
import ../../src/housemates
import ./amounts { rent_and_rooms }
import ./house_drawing { HouseDrawing }
import ./layout { Layout }
import ./methods { MethodLine }
import ./sign_in { SignInForm }

view InvitationScreen(code: Text) at "/join/{code}" in Layout {
  live invitation = await Server.housemates.invitation(code)
  live own_name = await Server.account.name_if_signed_in()
  live details = @invitation.details

  <title>"Join {@details.name}"</title>
  <hgroup class="centered">
    <h1>"{@invitation.host_name} has invited you to {@details.name}"</h1>
    <p>"Say in private what each bedroom is worth to you. You'll never pay more than you said."</p>
    <MethodLine details={@details}/>
  </hgroup>
  <div class="side-by-side">
    <HouseDrawing terms={@details.terms} caption={rent_and_rooms(@details.terms)}/>
    if @invitation.joined_id is some(id) {
      <div class="card stack sign-in">
        <h2>"You're already in"</h2>
        <a class="button primary" href="/houses/{id}">"Open the house"</a>
      </div>
    } else if @own_name is some(name) {
      <div class="card stack sign-in">
        <h2>"There's a place for you"</h2>
        <p>
          "Your housemates will see you as {name}, and will see your email address. So will anyone who joins later."
        </p>
        <button
          class="primary"
          on.click={
            house_id = await Server.housemates.join(code)
            router.replace("/houses/{house_id}")
          }
        >
          "Join the house"
        </button>
      </div>
    } else {
      <SignInForm/>
    }
  </div>
}
