# Reviews

The four bugs below have since been fixed, "1.200" is refused, and the owner has settled the other questions. NOTES.md and README.md say what holds today.

## 2027-01-08, of c01e06b
Two bugs, both in what happens around sealing. I found no fault in the sums.

Unless it says otherwise, each case has Ann hosting, Bo and Cy joining in that order, $3,000 for Attic, Garden and Box, and Equal gain.

### Bugs
**1. A namesake can take someone's place while Bo is being asked, and no press of his is stopped.**
- **Input:** Ann and Cy have sealed. Bo types 1,300 for Attic and presses "Seal my figures", and the last warning says that his figures go to "Cy (cy@example.com)". While it's open, Ann removes Cy, and another account named Cy, cy.smith@example.com, joins. Three seconds later Bo presses "Seal and reveal", and then "Confirm housemates and method", which is what the page offers next.
- **Right answer:** a press is stopped, with "The people in the house have changed. Look again before you go on." NOTES.md says: "If someone is replaced … while a page is asking me to seal or confirm, my next press is stopped once, and I'm told to look again."
- **What it did,** in Chromium on the built server: the warning went on naming the old address. The first press sealed his figures, unconfirmed, and the second confirmed the new Cy. Neither was stopped, and nothing said that anyone had changed. The only sign was the address in the list. Ann and the new Cy then sealed, and the new Cy was sent Bo's 1,300 / 850 / 850.
- **A second way in:** Bo sealed early, and his page is asking him to confirm when Cy is replaced in the same way. "Confirm housemates and method" is rightly stopped. But if he presses "Change them" and then "Seal my figures", he confirms the new Cy, with no stop and no message.

**2. Older figures that arrive late silently replace newer ones from another device, and set the rent.** It takes a request that's held up for as long as a change of device takes, so it should be rare.
- **Input,** in a scene: Ann has sealed 1,200 / 900 / 900. Bo seals 2,000 / 500 / 500 on his phone, and the request is held up for 20 seconds (`:late_request(20s)`). He closes that tab, signs in on a laptop, finds nothing sealed, and seals 500 / 1,250 / 1,250, which is accepted. A minute later Cy seals 800 / 1,100 / 1,100.
- **Right answer:** Bo gets Garden at $1,066.67. His latest figures had been accepted, and he never changed them. By SPEC.md nobody pays more than they said, and he last said that Attic was worth $500.
- **What it did:** the phone's figures replaced the laptop's, and still counted as confirmed. The laptop showed no notice, and it keeps sealed figures covered. Bo got Attic at $1,666.67, for good. If he reloads and seals again in the same browser instead, the late request is rightly refused.

### For the owner to decide
I saw each of these. None breaks a written rule, apart from the ticket's rounding, which NOTES.md already asks about.
- **Should "1.200" be refused as a figure?** Much of Europe writes 1,200 that way, and the app offers euros. In a house for €3,000, Bo typed 1.200 and 1.000 and left Box blank. The form said "Adds up to €3,000", and sealed €1.20 / €1 / €2,997.80. With Ann's and Cy's figures from bug 2, he got Box at €2,231.87, for good. The sliders and Box's gray placeholder were the only signs on a phone, and the last warning doesn't repeat the figures.
- **May rounding leave the cents, or pass over a payer?** Of my 61 random houses under No envy with the box on, 18 kept their cents and 7 had other payers than the ticket gives. Under Equal gain, 8 of 52 kept their cents. My houses had more ties and tiny totals than real ones would. The result still names the method as "with rounded rents", and then explains.
- **Should addresses that look alike be marked?** README.md names this gap. An address with a Cyrillic "а" in its domain is listed just as cy@example.com is, where people confirm, though its mail goes to cy@xn--exmple-4nf.com. A housemate who names himself "Ann (host)" is also listed under just the words that the host is. An address is all that guards against bug 1.
- **Should replies be padded?** README.md names this too. The house that Bo is sent was 824 bytes with 1,000 / 1,000 / 1,000, and 814 with 3,000 / 0 / 0. So a housemate who watches the Wi-Fi could tell that he put everything on one room. What Ann is sent didn't change.

### What else I tried
- **The sums:** 190 random houses of two to five through the built server, with everyone sealing at once, against a model of my own. They had both methods, rounding on and off, ties, and totals from $0.03 to $10,000,000. Every room, sweetener and rent agreed.
- **The server:** a visitor and a stranger on eight of a house's calls, figures that don't fit, repeated and racing joins for the last place, a kill and restart under an open page, and an account with 200 houses.
- **The page, in Chromium:** double clicks, Enter, 17 ways to write an amount, reloading the host's forms, an edit that crosses with another, changing the rooms or the rounding under the last warning, a new round, and signing out in a second tab.
- **Odd text:** markup, emoji, right-to-left and the longest names. The one flaw is cosmetic: with the longest names, all of W's, "Your houses" is 461 pixels wide on a 360-pixel phone.

## 2027-01-08, a second review, of 8ad7691
Two more bugs. The code hasn't changed since the review above, so its two are still open. This one looked at touch, the browser's history, accounts and mail, the saved files, and the sentences in the result.

The cases start as they do above, and I saw each on the built server.

### Bugs
**1. On a phone, scrolling the form can replace a typed figure, and so set the rent.**
- **Input,** in Chromium with an emulated touch screen of 390 by 700: Ann has sealed 1,200 / 900 / 900, and Cy 800 / 1,100 / 1,100. Bo types 1,300 for Attic and 1,200 for Garden, and leaves Box blank, which shows 500. "Seal my figures" is off the screen, so he swipes straight up. His finger happens to land on the line of Garden's slider, a tenth of the way along and far from its knob. He then presses "Seal my figures" and "Seal and reveal".
- **Right answer:** the page scrolls, his figures stay as he typed them, and he gets Garden at $1,033.33. By SPEC.md nobody pays more than they said, and he said that Box was worth $500.
- **What it did:** the page scrolled, and Garden's 1,200 became 240. Box took up the difference, so the form still said "Adds up to $3,000". The changed amounts and sliders were the only sign, since the last warning doesn't repeat the figures. It sealed 1,300 / 240 / 1,460, and he got Box at $1,206.67, for good.
- **How likely:** a bare slider does the same in this Chromium. But here the sliders span the form, and take up about a quarter of the height of its list of rooms, which is where a thumb starts a swipe. I had no real phone, and no Safari, to try.

**2. A host who can watch a housemate's traffic can test guesses at their sealed figures.** It needs only sizes, which HTTPS doesn't hide. But each guess takes one load of the page by that housemate, so it's slow.
- **Input,** in Chromium: Bo seals 1,300 / 1,200 / 500. Ann renames the house to a guess in cents, such as `[130000,120000,50000]`, which clears no figures. Bo reloads his page, and she notes the size of the document that he's sent.
- **Right answer:** the size doesn't say whether she's right. NOTES.md says: "Until the reveal, nobody else can learn anything about my figures but that I've given them. That includes the host." README.md's limits, and the question on padding above, allow only for counting the digits.
- **What it did:** the right guess gave the smallest document in each of four houses, though all of the figures had the same number of digits. For less round figures, 1,735 / 410 / 855, it was smaller by 9 bytes or more. A request that was marked as coming from a page, whether this site's or another's, gave the same size for every guess.

| Bo sealed | Bytes for a guess of 1,300 / 1,200 / 500 | 1,200 / 1,300 / 500 | 1,400 / 1,100 / 500 | 1,100 / 1,400 / 500 |
|-|-|-|-|-|
| 1,300 / 1,200 / 500 | **20,847** | 20,852 | 20,853 | 20,854 |
| 1,200 / 1,300 / 500 | 20,854 | **20,850** | 20,855 | 20,855 |
| 1,400 / 1,100 / 500 | 20,856 | 20,855 | **20,853** | 20,856 |
| 1,100 / 1,400 / 500 | 20,854 | 20,853 | 20,856 | **20,852** |

### For the owner to decide
- **Should "Change them" hold up the reveal?** Ann and Bo are ready. Bo presses "Change them" and starts to type, and Cy seals. The house is revealed with Bo's old figures, for good. His form didn't say that they still counted while it was open.
- **Should a notice show an unsealed figure?** Bo presses "Change them", types 1337, goes to "Your houses" and presses Back. His sealed figures are covered, as a housemate may be looking, but a notice says "You had typed: “1337”". It follows him to other screens until he dismisses it or reloads.
- **Should figures that were typed for the new rent be refused once?** Ann changes the rent to $3,300 while Bo's form is open. It empties and says why, and he divides the $3,300. His press is refused with "this has changed since you opened it", and a second press works. NOTES.md gives such a stop only for a change of people or method.

### What else I tried
None of this showed a fault.
- **The result's sentences:** 240 pages in Chromium, from 120 random houses of two to five, with both methods and rounding on and off. From the figures and the server's shares, I worked out again each gain, better room, swap, sweetener's room, rent below zero and reason for the odd dollars.
- **A shared device:** Back after a sign-out, Back as the next person to sign in, a reload, and another account signing in when a session has ended. No figure came back, in a field or a slider, and none was in the browser's local or session storage.
- **The page:** typing before its script has come, signing in with its script blocked, nine tabs, taking figures back while offline, the mouse wheel over a figure, "Scale to fit" near the highest rent, and five languages in another time zone. Also two edits that are each allowed but not together, a new round's typing carried to another house, and plain HTTP on a local name, with both Copy buttons.
- **Accounts,** through a mail relay of my own: 21 odd addresses, to see if a code could go to one address for an account that shows another. Also refused mail among good, a restart while the relay was down, and a reset link opened while someone else was signed in.
- **The saved files:** a log that's cut short, altered or missing, a missing folder, and a second server on the same folder were each refused with a reason. A folder that's reached through a link worked.

**Not tried:** backups, and the "verify" part of a release, whose tools this machine lacks. The rest of README.md's `stet release` passed.
