// What the app is for, for someone who hasn't used it yet.
import ../../share/terms { Room, Terms }
import ./house_drawing { HouseDrawing }
import ./sign_in { SignInForm }

const example = Terms {
  total: 3000,
  rooms: [
    Room { id: 0, name: "Attic" },
    Room { id: 1, name: "Garden room" },
    Room { id: 2, name: "Box room" },
  ],
}

pub view Welcome() {
  <hgroup class="centered">
    <h1>"Fair rent for unequal rooms"</h1>
    <p>"Settle who sleeps where, and who pays what, without haggling."</p>
  </hgroup>
  <div class="side-by-side">
    <HouseDrawing
      terms={example}
      amounts={[125_000, 105_000, 70_000]}
      occupants={["Cy said $1,400", "Ann said $1,200", "Bo said $850"]}
      caption="The rent is $3,000, and each comes out $150 ahead."
    />
    <SignInForm/>
  </div>
  <HowItWorks/>
}

pub view HowItWorks() {
  <ol class="how">
    <li class="room-0">
      <h2>"List the rooms"</h2>
      <p>
        "One of you enters the total rent and up to five bedrooms, and sends the others a link."
      </p>
    </li>
    <li class="room-1">
      <h2>"Answer in private"</h2>
      <p>
        "Each of you divides the total among the rooms. Not even the host can look until all have answered, and confirmed the housemates and the method."
      </p>
    </li>
    <li class="room-2">
      <h2>"Share the gain"</h2>
      <p>
        "The rooms go where they're worth most in all. You pay your own figure, less the same amount as everyone else. Under the No envy method, anyone who would rather have another room also gets a sweetener off."
      </p>
    </li>
  </ol>
}
