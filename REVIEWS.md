# Reviews

## 2027-01-08, of c01e06b
Two bugs, both in what happens around sealing. I found no fault in the sums.

Unless it says otherwise, each case has Ann hosting, Bo and Cy joining in that order, $3,000 for Attic, Garden and Box, and Equal gain.

### Bugs
**1. A namesake can take someone's place while Bo is being asked, and no press of his is stopped.**
- **Input:** Ann and Cy have sealed. Bo types 1,300 for Attic and presses "Seal my figures", and the last warning says that his figures go to "Cy (cy@example.com)". While it's open, Ann removes Cy, and another account named Cy, cy.smith@example.com, joins. Three seconds later Bo presses "Seal and reveal", and then "Confirm housemates and method", which is what the page offers next.
- **Right answer:** a press is stopped, with "The people in the house have changed. Look again before you go on." NOTES.md says: "If someone is replaced … while a page is asking me to seal or confirm, my next press is stopped once, and I'm told to look again."
- **What it did,** in Chromium on the built server: the warning went on naming the old address. The first press sealed his figures, unconfirmed, and the second confirmed the new Cy. Neither was stopped, and nothing said that anyone had changed. The only sign was the address in the list. Ann and the new Cy then sealed, and the new Cy was sent Bo's 1,300 / 850 / 850.
- **A second way in:** Bo sealed early, and his page is asking him to confirm when Cy is replaced in the same way. "Confirm housemates and method" is rightly stopped. But if he presses "Change them" and then "Seal my figures", he confirms the new Cy, with no stop and no message.

**2. Older figures that arrive late silently replace newer ones from another device, and set the rent.** It takes a request that's held up for as long as a change of device takes, so it should be rare.
- **Input,** in a scene: Ann has sealed 1,200 / 900 / 900. Bo seals 2,000 / 500 / 500 on his phone, and the request is held up for 20 seconds (`:late_request(20s)`). He closes that tab, signs in on a laptop, finds nothing sealed, and seals 500 / 1,250 / 1,250, which is accepted. A minute later Cy seals 800 / 1,100 / 1,100.
- **Right answer:** Bo gets Garden at $1,066.67. His latest figures had been accepted, and he never changed them. By SPEC.md nobody pays more than they said, and he last said that Attic was worth $500.
- **What it did:** the phone's figures replaced the laptop's, and still counted as confirmed. The laptop showed no notice, and it keeps sealed figures covered. Bo got Attic at $1,666.67, for good. If he reloads and seals again in the same browser instead, the late request is rightly refused.

### For the owner to decide
I saw each of these. None breaks a written rule, apart from the ticket's rounding, which NOTES.md already asks about.
- **Should "1.200" be refused as a figure?** Much of Europe writes 1,200 that way, and the app offers euros. In a house for €3,000, Bo typed 1.200 and 1.000 and left Box blank. The form said "Adds up to €3,000", and sealed €1.20 / €1 / €2,997.80. With Ann's and Cy's figures from bug 2, he got Box at €2,231.87, for good. The sliders and Box's gray placeholder were the only signs on a phone, and the last warning doesn't repeat the figures.
- **May rounding leave the cents, or pass over a payer?** Of my 61 random houses under No envy with the box on, 18 kept their cents and 7 had other payers than the ticket gives. Under Equal gain, 8 of 52 kept their cents. My houses had more ties and tiny totals than real ones would. The result still names the method as "with rounded rents", and then explains.
- **Should addresses that look alike be marked?** README.md names this gap. An address with a Cyrillic "а" in its domain is listed just as cy@example.com is, where people confirm, though its mail goes to cy@xn--exmple-4nf.com. A housemate who names himself "Ann (host)" is also listed under just the words that the host is. An address is all that guards against bug 1.
- **Should replies be padded?** README.md names this too. The house that Bo is sent was 824 bytes with 1,000 / 1,000 / 1,000, and 814 with 3,000 / 0 / 0. So a housemate who watches the Wi-Fi could tell that he put everything on one room. What Ann is sent didn't change.

### What else I tried
- **The sums:** 190 random houses of two to five through the built server, with everyone sealing at once, against a model of my own. They had both methods, rounding on and off, ties, and totals from $0.03 to $10,000,000. Every room, sweetener and rent agreed.
- **The server:** a visitor and a stranger on eight of a house's calls, figures that don't fit, repeated and racing joins for the last place, a kill and restart under an open page, and an account with 200 houses.
- **The page, in Chromium:** double clicks, Enter, 17 ways to write an amount, reloading the host's forms, an edit that crosses with another, changing the rooms or the rounding under the last warning, a new round, and signing out in a second tab.
- **Odd text:** markup, emoji, right-to-left and the longest names. The one flaw is cosmetic: with the longest names, all of W's, "Your houses" is 461 pixels wide on a 360-pixel phone.
