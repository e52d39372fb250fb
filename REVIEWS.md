# Reviews
Of the bugs below, 3, 4 and 7 are still open. NOTES.md now has rules for the questions about
corrected prices in a mark, a capital or a space, "Keep mine" and a reload.

## January 9, 2027, at da449ea
I read the server and the page, and tried them in scenes. Those covered prices typed in odd ways,
slow and lost saves, two leads at once, a town's form left open through a correction and a call-off,
picks that race the freeze, pasted menus, sorting "Our stops", and the order on a phone. On the built
server I tried a stranger, the largest night, twelve corrections at once, and a restart. Every cost
and total added up, and I saw nothing leak.

Each case below starts as the ticket's do. It's 6 PM, and Dana has chosen Salina, whose order is
3 Bean chili (Ann, Bo and Cy) and 1 Hot dog (Dana). The admin is a second lead, on another device.

### Bugs
**1. After a lead corrects a price, "placed" and "phoned" can be accepted for dishes that the
kitchen never heard of.**
- *Input.* Dana opens the order and copies it for the restaurant. She taps "Correct a price", picks
  Hot dog and types 5.50. Her phone loses its signal, and the admin marks Bean chili as sold out.
  She saves the price, and her signal returns. She taps "I've placed the order".
- *Right answer.* That tap is refused, and she's asked to look again. NOTES.md says that it's
  "refused if a mark has changed anyone's dish since the lead saw the order". With no correction, it
  is refused, though her screen has caught up just the same.
- *What it did.* It accepted the tap with no warning, and listed no changes to phone in. The kitchen
  has 3 Bean chili and 1 Hot dog. The app has Grilled cheese for Ann, Ribeye for Bo, Hot dog for Dana
  and nothing for Cy. Ann is told that the order is placed, and that her dinner is Grilled cheese.
- It also happens with no loss of signal, if the mark comes during a save that takes a second, or
  if it came 11 minutes before the correction. It didn't when the mark came a minute before.
  "I've phoned the changes" fails in the same three ways (I tried a save of 5 seconds there), and
  wipes a change that was never phoned.

**2. "I've phoned the changes" is accepted for other changes, if the list was empty in between.**
- *Input.* The order is placed, and Bean chili is marked as sold out. Dana opens the order and
  copies its changes: cancel 3 Bean chili, and add 1 Grilled cheese and 1 Ribeye. While she passes
  those on, the admin marks Bean chili as back, and ten seconds later Hot dog as sold out. Dana taps
  "I've phoned the changes".
- *Right answer.* It's refused, by the same rule, which holds "even if another has changed it back".
  It is refused if the admin only marks Hot dog.
- *What it did.* It accepted the tap with no warning, and cleared "cancel Hot dog, add Grilled
  cheese", which nobody had phoned. The app has 3 Bean chili, which the kitchen has just canceled.
- It also happens if the admin taps "I've phoned the changes" first, and then marks Hot dog.

**3. A corrected price isn't offered to a new town if its restaurant was listed twice that night.**
- *Input.* Before Dana chooses, the admin also lists Salina's Wheat State Diner. Dana chooses the
  first listing, and corrects Bean chili to $10.25. Next morning she starts a town from Salina.
- *Right answer.* She can start from the corrected menu. NOTES.md says that a new town can start
  from "any of the latest 300 listed", and that one that starts from this one has the new price.
- *What it did.* It offered one "Salina · Wheat State Diner", with Bean chili at $9.50.

**4. After last orders, a call-off says that picks are open again.** This is only wording.
- *Input.* At 8 PM, when both towns have closed, Dana calls Salina off.
- *Right answer.* Nothing says that people can pick, since nobody can (rule 7). The ticket had a
  like promise taken off the crew's screen.
- *What it did.* It told Dana that "the crew can change their picks again", and didn't say that no
  town could then be chosen until its time was changed. Ann's screen said "Salina was called off, so
  picks are open again", just above "Last orders have passed in every town."

### For the owner to decide
These follow NOTES.md, but could hurt someone. I saw each of them.
- **Should a mark go by corrected prices?** Dana corrects Grilled cheese to $12.00, and then marks
  Hot dog as sold out. Her fallback gets Grilled cheese, though Bean chili is $9.50. SPEC.md says
  "the cheapest dish", and so does her own screen. This is the open question in NOTES.md.
- **Should a capital or a space make it another dish?** Before choosing, Dana marks Hot dog as sold
  out, and then saves the town's form with a space after that name. The mark is gone with no word,
  and the order has a Hot dog for her. When she changed "Bean chili" to "Bean Chili", three picks
  stopped counting, and Cy was missing. The pickers are told, but the form doesn't mention marks.
- **Should a pasted line with a doubtful price be refused?** "Burger 10 add bacon $2" became a $2
  dish, which Dana's fallback then got. "Combo 2" and "Lunch served until 3" became dishes at $2 and
  $3.
- **Should a corrected price outlast dropping its town?** If Salina is corrected, called off and
  then dropped, the next new town starts from an earlier night's menu, with the old price.

## January 9, 2027, a second look, at 1e7a6f0
I looked where the review above didn't. In scenes I tried a call-off under another lead's open
order, two leads in one town's form, drafts across tabs and reloads, late and lost picks, joining
and inviting, a lead who is demoted or disabled, screens left open as the night ends, and the other
screens on a phone. On the built server I upgraded a placed order from two earlier versions (863ed0d
and 8c943fb), and then corrected and marked it. In Chromium I used 300 earlier towns of 100 dishes
with a crew of 40, and printed in dark mode. No saved data was lost, and no step there took much
over a second.

The cases start as those above do, and the numbers carry on from there. Bugs 1 to 4 are still open.

### Bugs
**5. "I've placed the order" is accepted for another order, after a call-off and a new choice.**
- *Input.* Dana opens Salina's order and copies it for the restaurant. While she passes it on, the
  admin calls Salina off, and ten seconds later chooses Limon. Dana taps "I've placed the order".
- *Right answer.* It's refused, and she's asked to look again, since that isn't the order that she
  placed. The same tap is refused if her tab was hidden, or had no signal, through both of the
  admin's steps.
- *What it did.* Her screen said that there was no order, and then showed Limon's, with the same
  button. It accepted her tap with no warning. The admin's "Phone it in" became "The order is
  placed", and the crew were told "The order has been placed with High Plains Smokehouse". Nobody
  had phoned Limon, and Salina's kitchen had four meals.
- It's harder to notice if Ann switches to Grilled cheese and the admin chooses Salina again. Ann is
  then told that the order is placed and that her dinner is Grilled cheese. The kitchen has her Bean
  chili, and no change is listed.
- Both also happen if Dana hides the tab just after the call-off, and comes back a minute later.

**6. Bug 1 also happens with no correction, after a mark that moves nobody.**
- *Input.* Dana opens the order and copies it. The admin marks Hot dog as sold out. Eleven minutes
  later Dana marks Ribeye as sold out, is told "Nobody's dinner would change", and confirms. She
  taps "I've placed the order".
- *Right answer.* It's refused, by the rule that bug 1 quotes. It is refused without her own mark,
  or if that comes one minute after the admin's.
- *What it did.* It accepted the tap, and listed no changes. The kitchen has a Hot dog for Dana, and
  the app has Grilled cheese. "I've phoned the changes" was also accepted when her own mark came 11
  minutes after the admin's, though there her mark moved someone too.

**7. The search in "Our stops" doesn't find some of what its rows show.** This one is small.
- *Input.* Dana searches for "Not placed", "placed" or "$33.50".
- *Right answer.* It finds March 1, whose row says "Not placed" and "$33.50".
- *What it did.* It said "No results", as if every order had been placed. "33.50" does find it.

### For the owner to decide
I saw each of these, and each could hurt someone.
- **Should "Keep mine" put back a label that another lead took off?** Dana ticks halal on Bean chili
  in the town's form, while the admin saves it without gluten-free. She's told just "This changed
  while you were editing", and isn't shown how. After "Keep mine" and Save, it's gluten-free again,
  and its three pickers' warnings are gone.
- **Should a reload count as having seen the order?** Dana opens the order, and the admin marks Bean
  chili as sold out. If she reloads, or visits Towns and goes back, "I've placed the order" is then
  accepted, with nothing to say that it has changed. A phone may reload a tab by itself after a call.
- **Should "Start from an earlier town" ask before it replaces a form?** With Hays and its menu
  typed in, a tap on that empty box and Enter put Limon's in their place. Nothing brings Hays back.
- **Should being off the road outlast being disabled?** Ann picks and then goes off the road. A lead
  disables her by mistake, and enables her. She's then on the road, and her Bean chili is ordered.
  The question before disabling mentions her fallback, but not this.
- **Should the Phone button take any three digits for an area code?** For "Hwy 281 555-0142", it
  dials (281) 555-0142.
