# Notes

## Open question
**Should a press also be stopped if my page wasn't asking me when the change came, or has been reloaded since?** The ticket asks for a stop only while it's asking, but says that I must always have been told. So in those cases the page says when someone last left, or the method last changed, beside the people or the method, and one press confirms.

## Rules that must always hold
The result:
- Everyone gets one room, and no other assignment has a higher combined value.
- Under Equal gain, my rent before any rounding is my own figure for my room, less an equal part of the surplus, to the cent.
- Under No envy, it's my own figure, less my sweetener, less an equal part of what the sweeteners leave of the surplus. They're the smallest, of zero or more, at which nobody would gain more from another room than from their own. My gain from a room is my figure for it less its rent.
- Under No envy, by my own figures, no other room at its rent beats mine by more than a cent, rounded or not.
- My rent is only ever set by the method that I confirmed, and only rounded if I confirmed that. Neither changes who gets which room.
- Rounding never moves a rent by a dollar or more. A dollar here is a whole unit of the house's currency.
- A house never has rounding on while its total has cents.
- The rents add up exactly to the total.
- I never pay more than I said my room was worth, rounded or not.
- Every housemate is shown the whole result, with each share beside the right person.

The people:
- Nobody is in a house twice.
- Housemates stay in the order that they joined, since ties and odd cents go by it. Someone who leaves and comes back goes last.
- My email address is shown only to people who are in a house with me. It's my account's own, and can't be typed in.

The figures:
- My figures cover every room, none is below zero, and they add up exactly to the total.
- Only I can give my figures. Nobody else can clear them, except by removing me, changing the rent or the rooms, or deleting the house.
- Until the reveal, nobody else can learn anything about my figures but that I've given them. That includes the host.
- Watching my traffic tells nobody more of my figures than how many digits they have in all. No size depends on whether someone else's words match them.
- Nobody else learns my figures unless I myself confirmed exactly the people who are in the house at the reveal, whatever the order of joining, leaving, removing and answering.
- A house is revealed as soon as it's full and has everyone's figures and confirmations, and no sooner. The result is made from just those figures.
- My rent is set by the figures that I last chose to seal. A sealing or a taking back is refused if I've sealed or taken back since, unseen by the page that sent it. It changes nothing, and that page says why.
- A touch that scrolls the page changes no figure, wherever it starts.
- My figures are never used for a rent or for rooms other than the ones that I saw.
- After the reveal nothing changes: not a figure, a rent, a room, the method or who is in the house.

The confirmations, where "the method" includes whether the rents are rounded:
- Only I can confirm for myself, and only with sealed figures in a full house. Sealing in a full house confirms too.
- A confirmation is for the people and the method that my page showed. If the house has another method when it arrives, or other people, even under the same names, it's refused. Figures that arrive that way are sealed, but unconfirmed.
- No press of mine confirms a replaced housemate or a changed method until I've been told of it.
- If someone is replaced or the method changes while my page is asking me to seal or confirm, I'm stopped and told, once, before any press confirms that, whichever of the app's buttons and links I use in between.
- Every confirmation is withdrawn when anyone leaves or is removed, the method changes, or the figures are all cleared. Changing the method back restores none. Taking my figures back withdraws mine. Nobody else can withdraw it in any other way.

Who may see and do what:

| Who | Sees | May, until the reveal |
|-|-|-|
| Anyone with an account | Nothing of other people's houses, not even that they exist | Set up a house, and so be its host |
| Anyone with a house's invitation link | Its name, its host's name, its rent, its rooms and its method, while it has a free place | Sign in and join it |
| A housemate | The house, who is in it, their email addresses, who has answered and confirmed, and their own figures. After the reveal, all the figures, sweeteners and rents | Give, change or take back their own figures, confirm, and leave |
| The host, who is a housemate too | The same, and the invitation link | Edit or delete the house, change its method, replace its link, and remove a housemate. The host can't leave |

Nobody is in charge of the site as a whole, so there's no admin who could look inside a house.

## Other rules that a user would notice
- The host chooses the method. Equal gain is the spec's sum. It's the default, and the method of every house that was saved before there was a choice. A new round's form starts with its house's method.
- "Round the rents" is off by default, and in every house that was saved before it. It goes with the method: the words "with rounded rents" follow the method's name wherever that's given, and all that's said here of showing, confirming or changing the method covers it.
- With it on, each rent is rounded down to a whole dollar, even one below zero. The dollars that are then missing go one each to the rents that lost the most cents, and in a tie to whoever joined first.
- Both promises outrank rounding, and neither is loosened by a dollar: nobody pays more than they said, and under No envy nobody prefers another room. If rounding would break either, the dollars go to the rents that lost the most cents in all, of the choices that break neither, and in a tie to whoever joined first. If there's no such choice, no rent is rounded, and the copied result says so too.
- The result uses the rounded rents everywhere. If rounding moved any, it shows what was added to each or taken off, and says who pays the odd dollars. Sweeteners and equal parts are shown as they were before rounding.
- Either method is kept even where it gives a rent below zero, and the result then says who is paid, and why. It's also kept where shading one's figures would pay.
- The host's form, the invitation, the house and wherever I seal or confirm name the method, and say what it promises. The last warning names it, and so does the result, also when copied or printed.
- Under No envy, the result shows each sweetener, or says that nobody needed one. For each above zero, it names the room that its owner would prefer if theirs alone were a cent less: the earliest listed, if there are several.
- Every result lists my figure, the rent and my gain for each room. If another room beats mine by more than a cent, it names the best, the earliest listed in a tie, and the difference. That's printed too, but the copied result has no figures, gains or sweeteners.
- The reveal needs no button of the host's, and shows the housemates every figure. Whoever's page shows that they're the last is warned first.
- A house has 2 to 5 bedrooms, and waits for as many people. A couple answers as one.
- If several assignments tie, the one whose lowest figure is highest wins, counting each person's figure for the room that they'd get. It goes by figures and not by rents, so that an odd cent never decides a room. If that ties too, the first to join gets the earliest-listed room that any of those assignments gives them, then the second, and so on.
- If the surplus doesn't divide evenly, those who joined last each get one cent more off.
- Changing the rent, the currency or anything about the rooms clears everyone's figures. Renaming the house or changing its method doesn't. The host is warned of what an edit clears or withdraws.
- Once a house's method has been changed, anyone who isn't ready is told when that last happened, wherever they seal or confirm. So it is once someone has left or been removed, and the house is full again. That includes someone who joined later, or has to confirm again for another reason.
- The host can't leave fewer rooms than there are housemates.
- Someone who leaves or is removed loses their figures. The others keep theirs. The house keeps a count of their sealings until it's deleted, so that an old request is still refused if they come back.
- Of two requests of mine from pages that hadn't seen each other's, the first to arrive counts. "Change them" is off while "Take them back" is on its way.
- Removing a housemate replaces the invitation link, so that they can't come back with the old one.
- A confirmation that arrives late still counts if the house has the same people and method, even if someone has left and come back, or the method has changed and changed back.
- New figures from a page that showed other people or another method also withdraw a confirmation that their sender had already given.
- The stopped press is my next that could confirm, even if that's in the last warning, and even if the house has changed back. What I've typed stays. A double click counts as one press. If the server refuses a confirmation for that change, that's the stop.
- Someone counts as replaced once the house is full again without them, so sealing while their place is free isn't stopped.
- If a house is waiting for me, it says "you", ahead of the others' names.
- While a place is free, someone who has sealed is shown as yet to confirm, but the house doesn't say that it's waiting for them.
- An address is shown in a house if its owner was told so before they set it up or joined it. Someone who joined before addresses were shown has none in that house, and the page says so.
- Addresses are beside names in the list of housemates, and wherever someone is asked to confirm. An invitation and the result, copied or not, show none.
- A house can't be deleted after the reveal, since it's everyone's record. To try again, any housemate can set up a new house from its rooms.
- An account can be in up to 200 houses, including those that are decided.
- The total is from 0.01 to 10,000,000, in a currency that has cents.
- Two rooms in a house can't have the same name.
- In the form, rooms that are left blank share what the others leave. Figures aren't kept on the device, so a reload loses any that aren't sealed.
- A finger sets a slider by a sideways drag, or by a tap while the page is at rest. If the browser takes the touch over, as for an incoming call, the figure goes back.
- Housemates who have the same name are numbered, as in "Sam" and "Sam (2)".
- Names of rooms or of housemates count as the same if they differ only in case, in extra spaces or in invisible characters.
