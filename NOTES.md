# Notes

## Rules that always hold

### Who may see and do what
| Who | Sees | Does |
|-|-|-|
| A visitor | Nothing | Joins, or signs in |
| Someone waiting to be let in | Their own name | Changes their name and password |
| Crew | The towns and menus, what's sold out, who would go unfed in each, the live town, and their own meals, warnings and changes | Picks their own meals, sets their own fallback and kitchen note, and goes on or off the road |
| A lead | Also everyone's meals, warnings, fallbacks, kitchen notes and email addresses, and each order and its changes | Also lists towns, marks dishes as sold out or back, chooses a town, corrects its prices, places its order, phones in changes or calls it off, lets people in, and marks them on or off the road |
| An admin | The same as a lead | Also gives out roles |

### Dinner
1. You get your own pick for the chosen town. If you have none, you get the cheapest dish that
   matches your fallback. If there's none of those, you're listed as missing. A sold-out dish counts
   as neither, so it's nobody's meal. Until a town is called off, the cheapest goes by the prices
   that it was chosen with, even at a mark that follows a corrected price.
2. A fallback never gets you a dish that lacks a label you asked for.
3. Everyone who is on the road is in the order once, with a dish or as missing, and nobody else is.
4. Only one town is live on a night.
5. While a town is live, nobody's picks change, whatever their screen shows. Nor do the menus, the
   fallbacks or the kitchen notes, and nobody goes on or off the road. Only its own dishes are
   marked, and only its own prices are corrected.
6. An order starts as not placed, and keeps its people, with the picks and fallbacks that they had
   when it was chosen. Who gets which dish changes only by a mark, and is always what choosing would
   have given then, with just those dishes sold out. It can only be called off whole, and not while
   it's placed.
7. Nobody picks in a town, or chooses it, once its last orders have passed.
8. Nobody changes your picks, your fallback or your kitchen note but you. Your pick goes with its
   town if that's dropped. If you leave the crew, your fallback goes and your note is kept.
9. Only a lead changes the towns, chooses one, or marks a dish. No mark changes anyone's pick,
   fallback or kitchen note.
10. A night that's over never changes, and nor does its record of what was called off.
11. The people shown as unfed in a town are those whom its order lists, or would list, as missing.
12. An order's lines, counts, costs and total agree with what each person gets, at the corrected
    prices.
13. A pick is of a dish that's on the menu and isn't sold out when it's made, and from someone who
    is on the road.
14. A town that's added or changed closes at the last orders that are shown for it, in the time zone
    that's shown, at least 30 minutes before its night ends.
15. On its own night, an order warns of every label that a pick in it has lost, and of no other.
    While the town is live, those warnings change only by a mark.
16. Crew who aren't leads learn who is missing, and nothing else of anyone else's meals, warnings or
    changes. So they aren't told whether an order has changes waiting.
17. For a placed order, what the kitchen was last told, with the listed changes made, is exactly the
    order, person by person. So one person's change never offsets another's.
18. A mark outlasts a call-off and edits of its town, and is never copied to another town or night.
19. Only a lead corrects a price. That changes no other price, no dish's name, labels or mark,
    nobody's pick or dish, and nothing that the kitchen was told.
20. A label that one lead took off comes back only if a lead who has seen it off ticks it.
21. Picks and marks go by a dish's name, whatever its capitals and the spaces at its ends. So a dish
    that's respelled in those ways keeps its picks, their warnings and its mark, changes nobody's
    dinner, and is shown as newly spelled. Any other change is a rename.
22. If an order changes while a lead is passing it on, they're asked to look again before it's
    recorded as what the kitchen was told. Their next "placed", "phoned" or "canceled" saves
    nothing, and the one after is accepted unless the order has changed again.
    - It has changed if it has been replaced, or if anyone's dish has been changed from another
      screen, even if that was changed back. Time, a lost signal, a hidden tab and the lead's own
      saves make no difference.
    - A list of changes that appears stops "canceled" once. It doesn't stop "phoned", if they've
      confirmed every list that they were shown, and it has all that has changed since they looked.
    - "Placed" and "canceled" are also stopped once if the lead's screen has shown that tap being
      made, and another lead has since undone it.
    - Back first shows an order as it last was. If the present one takes over two seconds to replace
      that, the lead is taken to have read the old one.

## Other rules

### Nights and towns
- The convoy is in the mainland United States. Prices are in dollars, before tax and tip, and each
  town is in one of its time zones.
- A new day starts at 10:00 UTC, which is 5 AM Central in summer and 4 AM in winter. The app is
  always about that day's night.
- Last orders are in the town's own time. A time before 6 AM means after midnight, and one that the
  clocks show twice means the first. One that's too late, or that the clocks skip, is refused at its
  field, with that zone's latest for that night.
- A town can't be added if its last orders have passed, but it can be changed to such a time.
- A night has up to 8 towns, and a menu has 1 to 100 dishes, each with a name of its own. Two names
  on a menu can't differ only in capitals, end spaces or how an accent was typed.
- A pasted line's price is its one number that has a $ or cents, or else its only number after the
  first word. A line with two that could be the price is refused.
- A town's form is kept on the lead's device until it's saved, canceled or discarded. It can't be
  saved while its paste box has text.
- That form says under a dish which labels have been taken off it. If it still has one, whether
  kept from before or pasted, Save unticks it, saves nothing and asks the lead to look again. To put
  one back, they tick it and save without reloading. A new town starts with nothing taken off.
- "Our stops" has the latest 365 orders, and a new town can start from any of the latest 300 listed.

### The crew and their picks
- Two people may share a name, and anyone can change theirs. Lists and orders then show it twice.
- Someone who has been invited is on the crew at once, so they're missing until they sign in and
  pick. Someone who has been turned away or disabled can't be let in until their account is enabled.
- A fallback is a set of labels, and a dish has to have all of them. With none, any dish matches.
  A vegan dish also counts as vegetarian and dairy-free. Of equally cheap dishes, a fallback gets
  the one that's first on the menu.
- A fallback, a kitchen note and being off the road all last from night to night. Picks don't.
- If a dish is renamed or removed, a pick of it no longer counts, and its owner is told.
- A pick that loses a label stands, with a warning in place of its green tick. That names the labels
  that the picker saw and that the dish no longer counts as. It never stops a choice, and it goes if
  they come back, or the pick is changed or cleared.
- Its picker sees the warning on the menu and in "Your dinner". A lead sees it, with their name, on
  the board, in the question before choosing and on the order.
- While they may pick, someone can keep a warned dish with one tap. That picks it again as their
  screen shows it, so a label that it has lost since is still warned of.

### Orders
- A lead's choice is stopped if who would go unfed there has changed since they looked, even if it's
  to someone with the same name.
- Calling the live town off thaws the picks, and a lead can then choose again. If its order was
  placed, they first have to say that the restaurant has canceled it.
- The live town's headcount, cost and meals are its order's, whoever joins or leaves. A lead sees a
  latecomer there as "Not in the order". A leaver has no row on the board, so their warning is on
  the order alone.
- Someone who is missing from the order is told just "Tell your lead."
- An order shows kitchen notes and label warnings only on its own night. After that it says that
  they're no longer shown, on screen, in print and when it's copied, whether or not it had any.
- When an order or its changes are copied, each dish, note and warning takes one line, and nobody is
  named.

### Sold-out dishes
- A lead marks a dish as sold out or back from its town's card, or from the order once the town is
  live. Neither last orders nor placing the order stops that.
- They're first shown who would move to which dish, with any label warnings, and everyone who would
  then be unfed. If that has changed when they confirm, or the dish is already marked that way,
  nothing is saved.
- A renamed dish isn't sold out, and one that gets a marked name is.
- A pick of a sold-out dish is kept, and counts again when the dish is back. Its owner is told that
  it sold out, and what they get instead. While they may pick, they can change it or clear it.

### Corrected prices
- A lead corrects the price of any dish on the live town's menu from its order, within the limits of
  the town's form. Last orders, placing the order and the dish's being sold out don't stop that.
- Nothing is saved if that price has been changed since they saw it, even if it was changed back, or
  if that order has been called off. A mark, or a new price for another dish, doesn't stop them.
  Nor does a correction stop "placed", "phoned", "canceled" or a mark.
- The new price is the town's own from then on. So it outlasts a call-off, and a new town that
  starts from this one has it.

### Changes to phone in
- "I've placed the order" and "I've phoned the changes" record the order as what the kitchen was
  told, and "It's been canceled" forgets that.
- While anyone's dish differs from what the kitchen was told, the order begins with how many of each
  dish to cancel and to add, on screen and in print. The board says that changes are waiting, and
  each of those people is told that theirs hasn't been phoned in.
- Each change has its people and their kitchen notes, and no price. A dish to add has their label
  warnings too. The changes have their own button to copy them, and aren't copied with the order.
- If the night ends with changes waiting, its order still lists them, and says that they were never
  marked as phoned. It says so when it's copied too.

### What an earlier release saved
- Such a town keeps its closing time, though it closes with the night if that's sooner. Any edit of
  it, even of its menu alone, reads and checks its last orders afresh. A mark or a corrected price
  doesn't.
- An order that it placed counts as what the kitchen was told.
- An order from before there were marks has lost the fallback of anyone who had left the crew by the
  upgrade. If they had a fallback's dish, they keep it, and while it's sold out they get the
  cheapest with all of its labels. If they had a pick, they're missing while that's sold out.
- An order that left out the picks and marks of a respelled dish keeps its meals until its next
  mark, whose question shows who would then move.
