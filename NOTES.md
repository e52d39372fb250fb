# Notes

## Open questions
- **Should a list of changes that appears stop "It's been canceled"?** For now it does, once, as it
  always has. Such a list doesn't stop "I've phoned the changes", since it's what they're phoning.

## Rules that always hold

### Who may see and do what
| Who | Sees | Does |
|-|-|-|
| A visitor | Nothing | Joins, or signs in |
| Someone waiting to be let in | Their own name | Changes their name and password |
| Crew | The towns and menus, what's sold out, who would go unfed in each, the live town, and their own meals, warnings and changes | Picks their own meals, sets their own fallback and kitchen note, and goes on or off the road |
| A lead | Also everyone's meals, warnings, fallbacks, kitchen notes and email addresses, and each order and its changes | Also lists towns, marks dishes as sold out or back, chooses a town, corrects its prices, places its order, phones in changes or calls it off, lets people in, and marks them on or off the road |
| An admin | The same as a lead | Also gives out roles |

### Dinner
1. You get your own pick for the chosen town. If you have none, you get the cheapest dish that
   matches your fallback. If there's none of those, you're listed as missing. A sold-out dish counts
   as neither, so it's nobody's meal. In an order, the cheapest goes by the prices that its town
   was chosen with.
2. A fallback never gets you a dish that lacks a label you asked for.
3. Everyone who is on the road is in the order once, with a dish or as missing.
4. Only one town is live on a night.
5. While a town is live, nobody's picks change, whatever their screen shows. Nor do the menus, the
   fallbacks or the kitchen notes, and nobody goes on or off the road. Only its own dishes are
   marked, and only its own prices are corrected.
6. An order starts as not placed, and keeps its people, with the picks and fallbacks that they had
   when it was chosen. Who gets which dish changes only by a mark, and is always what choosing would
   have given then, with just those dishes sold out. It can only be called off whole, and not while
   it's placed.
7. Nobody picks in a town, or chooses it, once its last orders have passed.
8. Nobody changes your picks, your fallback or your kitchen note but you. Your pick goes with its
   town if that's dropped, and your fallback goes if you leave the crew.
9. Only a lead changes the towns, chooses one, or marks a dish. No mark changes anyone's pick,
   fallback or kitchen note.
10. A night that's over never changes, and nor does its record of what was called off.
11. The people shown as unfed in a town are those whom its order lists, or would list, as missing.
12. An order's lines, counts, costs and total agree with what each person gets.
13. A pick is of a dish that's on the menu and isn't sold out when it's made, and from someone who
    is on the road.
14. A town that's added or changed closes at the last orders that are shown for it, in the time zone
    that's shown, at least 30 minutes before its night ends.
15. On its own night, an order warns of every label that a pick in it has lost, and of no other.
    While the town is live, those warnings change only by a mark.
16. Crew who aren't leads learn who is missing, and nothing else of anyone else's meals, warnings or
    changes. So they aren't told whether an order has changes waiting.
17. For a placed order, what the kitchen was last told, with the listed changes made, is exactly the
    order, person by person.
18. A mark outlasts a call-off and edits of its town, and is never copied to another town or night.
19. An order's costs and total are always those of its meals at their corrected prices.
20. Only a lead corrects a price. That changes no other price, no dish's name, labels or mark,
    nobody's pick or dish, and nothing that the kitchen was told.
21. If an order changes while a lead is passing it on, they're asked to look again before it's
    recorded as what the kitchen was told.
22. A label that one lead took off comes back only if a lead who has seen it off ticks it.
23. Changing only the capitals in a dish's name, or the spaces at its ends, changes nobody's dinner
    and no mark.

## Other rules
- The convoy is in the mainland United States. Prices are in dollars, before tax and tip, and each
  town is in one of its time zones.
- A lead can call the live town off, which thaws the picks, and then choose again. If its order was
  placed, they first have to say that the restaurant has canceled it.
- A lead can't pick for someone else, such as a driver. That's what a fallback is for.
- Two people may share a name, and anyone can change theirs. Lists and orders then show it twice.
- A leaver's kitchen note is kept, so that disabling someone by mistake can't erase an allergy.
- A new day starts at 10:00 UTC, which is 5 AM Central in summer and 4 AM in winter. The app is
  always about that day's night.
- Last orders are in the town's own time. A time before 6 AM means after midnight, and one that the
  clocks show twice means the first.
- Last orders are a hard limit. If a restaurant agrees to stay open, the lead changes its time.
- Last orders that are too late, or that the clocks skip, are refused at their field, with that
  zone's latest for that night.
- A town can't be added if its last orders have passed, but it can be changed to such a time.
- A town that an earlier release saved keeps its closing time, though it closes with the night if
  that's sooner. Any edit of it, even of its menu alone, reads and checks its last orders afresh. A
  mark or a corrected price doesn't.
- A night has up to 8 towns, and a menu has 1 to 100 dishes, each with a name of its own.
- A pasted line's price is its one number that has a $ or cents, or else its only number after the
  first word. A line with two that could be the price is refused. One whose only $ is on an extra
  is read at that price.
- A town's form is kept on the lead's device until it's saved, canceled or discarded. It can't be
  saved while its paste box has text.
- That form says under a dish which labels have been taken off it. If it still has one, whether
  kept from before or pasted, Save unticks it, saves nothing and asks the lead to look again. To put
  one back, they tick it and save without reloading. A new town starts with nothing taken off.
- A fallback is a set of labels, and a dish has to have all of them. With none, any dish matches.
  A vegan dish also counts as vegetarian and dairy-free.
- Of equally cheap dishes, a fallback gets the one that's first on the menu.
- A fallback, a kitchen note and being off the road all last from night to night. Picks don't.
- A name that differs only in capitals, or in spaces at its ends, is the same dish. It keeps its
  picks, their warnings and its mark, and is shown as newly spelled. Any other change is a rename.
- A pick is of a dish's name. If that dish is renamed or removed, the pick no longer counts, and its
  owner is told.
- A pick that loses a label stands, with a warning in place of its green tick. Its picker sees that
  on the menu and in "Your dinner". A lead sees it, with their name, on the board, in the question
  before choosing and on the order. The copied order has it on a line of its own, with no name.
- A warning names the labels that the picker saw and that the dish no longer counts as. So a vegan
  dish that loses its one label is "no longer marked vegan", with no word of dairy.
- A warning goes if the label comes back, or the pick is changed or cleared. It never stops a
  choice, and changes no meal, count or total.
- While they may pick, someone can keep a warned dish with one tap. That picks it again as their
  screen shows it, so a label that it has lost since is still warned of.
- A lead's choice is stopped if who would go unfed there has changed since they looked, even if it's
  to someone with the same name.
- Someone who is off the road can't pick, isn't ordered for, and isn't counted as missing.
- Someone who joins or leaves the crew while a town is live isn't added to its order, or taken off.
  The live town's headcount, cost and meals are its order's, and a lead sees a latecomer there as
  "Not in the order". A leaver has no row on the board, so their warning is on the order alone.
- Someone who is missing from the order is told just "Tell your lead."
- An order shows kitchen notes and label warnings only on its own night. After that it says that
  they're no longer shown, on screen, in print and when it's copied, whether or not it had any.
- When an order is copied, each note and name takes one line.
- An order has a button to phone its restaurant only if the phone number has its area code.
- "Our stops" has the latest 365 orders, and a new town can start from any of the latest 300 listed.
- Someone who has been turned away or disabled can't be let in until their account is enabled.
- Someone who has been invited is on the crew at once, so they're missing until they sign in and
  pick.

### Sold-out dishes
- A lead marks a dish as sold out or back from its town's card, or from the order once the town is
  live. Neither last orders nor placing the order stops that, but the end of the night does.
- They're first shown who would move to which dish, with any label warnings, and everyone who would
  then be unfed. If that has changed when they confirm, or the dish is already marked that way,
  nothing is saved.
- A mark goes by the dish's name. A renamed dish isn't sold out, and one that gets a marked name is.
- A pick of a sold-out dish is kept, and counts again when the dish is back. Its owner is told that
  it sold out, and what they get instead. While they may pick, they can change it or clear it.
- An order from before there were marks has lost the fallback of anyone who had left the crew by the
  upgrade. If they had a fallback's dish, they keep it, and while it's sold out they get the
  cheapest with all of its labels. If they had a pick, they're missing while that's sold out.
- An order that an earlier release chose left out the picks and marks of a respelled dish. It keeps
  its meals until its next mark, whose question shows who would then move.

### Corrected prices
- A lead corrects the price of any dish on the live town's menu from its order, within the limits of
  the town's form. Last orders, placing the order and the dish's being sold out don't stop that, but
  the end of the night does.
- Nothing is saved if that price has been changed since they saw it, even if it was changed back, or
  if that order has been called off. A mark, or a new price for another dish, doesn't stop them.
- The new price is the town's own from then on. So it outlasts a call-off, and a new town that
  starts from this one has it.
- A fallback doesn't follow it, even at a later mark, until the town is called off. So someone may
  get a dish that's no longer the cheapest.
- It isn't a change to phone in, and doesn't stop "placed", "phoned", "canceled" or a mark.

### Changes to phone in
- "I've placed the order" and "I've phoned the changes" record the order as what the kitchen was
  told, and "It's been canceled" forgets that. An order that an earlier release placed counts as
  told.
- Once a lead's open order has been replaced, or anyone's dish in it has been changed from another
  screen, even if it was changed back, the next of those saves nothing and asks them to look again.
  Time, a lost signal, a hidden tab and their own saves make no difference. The tap after that is
  accepted, unless the order has changed again. Opening or reloading the order is a fresh look.
- A mark that moves nobody doesn't stop them, and nor does their own mark on that screen.
- A list of changes that appears doesn't stop "phoned", if they've confirmed every list that they
  were shown, and it has all that has changed since they looked.
- "Placed" and "canceled" are also stopped once if the lead's screen has shown that tap being made,
  and another lead has since undone it.
- While anyone's dish differs from what the kitchen was told, the order begins with how many of each
  dish to cancel and to add, on screen and in print. The board says that changes are waiting, and
  each of those people is told that theirs hasn't been phoned in.
- One person's change never offsets another's. Each line has its people and their kitchen notes, and
  an added line has their label warnings.
- The changes have a button that copies them without names. The order's own button copies the order
  as it now stands, without them.
- If the night ends with changes waiting, its order still lists them, without notes or warnings, and
  says that they were never marked as phoned. It says so when it's copied too.
