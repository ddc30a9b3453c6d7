# Notes

## Open questions about the spec
1. **Should a rent ever be below zero?** The spec's sum can give that. If someone gets a room that they valued at less than their part of the surplus, the others pay them to take it. Stopping at zero would break "an equal part", so the sum is kept as it's written, and the result says plainly who is paid.
2. **Who starts the reveal?** "Once all have answered, the app picks" is taken at its word: the last answer reveals everything, and there's no button for the host.
3. **Can there be more bedrooms than people, or fewer?** No. Each housemate gets one room, so a house has 2 to 5 bedrooms and waits for as many people. A couple answers as one.
4. **Does the reveal show every figure, or only the winning ones?** Every figure, to the housemates alone, so that each of them can check the result.
5. **Should housemates have to approve one another? Please decide this before a release.** They don't. People can answer while a place is free, and their figures stay if someone leaves. Whoever takes that place by the link can bring the reveal. So a host with a second account can read those figures, and use them in a new round. The alternative is that answers count only for a full house, and that any change of people clears them. Nobody could then answer early, and anyone with the link could clear them all by joining and leaving.
6. **Should housemates see each other's email addresses?** They see only the names that people gave themselves, so they can't tell the real Cy from a second account called Cy. Addresses would show that, but would go to anyone who joins.
7. **Is it all right that someone may prefer another's room at its rent, or gain by shading their figures?** The spec's sum allows both, and is kept. If Bo says 1,500 for each of two rooms, Ann pays 1,750 for the first by saying 2,000, but only 1,501 by saying 1,502.

## Rules that must always hold
The result:
- Everyone gets one room, and no other assignment has a higher combined value.
- My rent is my own figure for my room, less an equal part of the surplus, to the cent.
- The rents add up exactly to the total.
- I never pay more than I said my room was worth.
- Every housemate is shown the whole result, with each share beside the right person.

The people:
- Nobody is in a house twice.
- Housemates stay in the order that they joined, since ties and odd cents go by it. Someone who leaves and comes back goes last.

The figures:
- My figures cover every room, none is below zero, and they add up exactly to the total.
- Only I can give my figures. Nobody else can clear them, except by removing a housemate, changing the rent or the rooms, or deleting the house.
- Until the reveal, nobody else can learn anything about my figures but that I've given them. That includes the host.
- Nothing is revealed until every room has a housemate and all of them have answered, and the result is made from just those answers.
- My figures are never used for a rent or for rooms other than the ones that I saw.
- My figures never outlast a removal, even if they're on their way when it happens. So the host can't open them by removing a housemate and answering in their place.
- After the reveal nothing changes: not a figure, a rent, a room or who is in the house.

Who may see and do what:

| Who | Sees | May, until the reveal |
|-|-|-|
| Anyone with an account | Nothing of other people's houses, not even that they exist | Set up a house, and so be its host |
| Anyone with a house's invitation link | Its name, its host's name, its rent and its rooms, while it has a free place | Sign in and join it |
| A housemate | The house, who is in it, who has answered, and their own figures. After the reveal, all the figures and rents | Give, change or take back their own figures, and leave |
| The host, who is a housemate too | The same, and the invitation link | Edit or delete the house, replace its link, and remove a housemate. The host can't leave |

Nobody is in charge of the site as a whole, so there's no admin who could look inside a house.

## Other rules that a user would notice
- If several assignments tie, the one whose lowest figure is highest wins, counting each person's figure for the room that they'd get. It goes by figures and not by rents, so that an odd cent never decides a room. If that ties too, the first to join gets the earliest-listed room that any of those assignments gives them, then the second, and so on.
- If the surplus doesn't divide evenly, those who joined last each get one cent more off.
- Changing the rent, the currency or anything about the rooms clears everyone's figures. Renaming the house doesn't.
- The host can't leave fewer rooms than there are housemates.
- Someone who leaves loses their figures. The others keep theirs.
- Removing a housemate clears everyone's figures, and the page tells them why. It also replaces the invitation link, so that they can't come back with the old one.
- A house can't be deleted after the reveal, since it's everyone's record. To try again, any housemate can set up a new house from its rooms.
- An account can be in up to 200 houses, including those that are decided.
- The total is from 0.01 to 10,000,000, in a currency that has cents.
- Two rooms in a house can't have the same name.
- In the form, rooms that are left blank share what the others leave. Figures aren't kept on the device, so a reload loses any that aren't sealed.
- Housemates who have the same name are numbered, as in "Sam" and "Sam (2)".
- Names of rooms or of housemates count as the same if they differ only in case, in extra spaces or in invisible characters.
