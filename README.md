# Dinner Wherever We Stop

A storm research convoy doesn't know until evening where it will sleep. Each morning its logistics
lead lists a few towns, each with a menu and a last time for orders. The crew pick a meal in each,
or leave it to a fallback such as "any vegetarian dish", and everyone can see who would go unfed
where. When the lead chooses a town, every screen freezes, and the lead gets an order to phone in.
If the kitchen runs out of a dish, the lead marks it, and gets the changes to phone in too. If a
price turns out to be wrong, the lead corrects it from the order.

    ADMIN_EMAIL=you@example.com ADMIN_PASSWORD=a-long-password stet run --watch

Open http://127.0.0.1:8081 and sign in with those. An admin can do all that a lead can, so add a
town under Towns, and invite people under Crew. `stet run` prints the mail that it would send, and
needs Node 22.15 or later. The server also starts with no settings, but then has nobody to let
newcomers in. Any admin can demote or disable another.

[NOTES.md](NOTES.md) has the rules, and any question that's still open.

## What's proved
`stet prove` shows these for every input. It trusts Stet's store to work as it says, and its server
to say who is calling, what their role is and what time it is. A claim says nothing about a call
that panics.

The proofs cover the server, and take the page's word for what someone saw. So below, "saw" and
"was shown" mean what the page sends along with a tap. An open screen updates itself, so that can be
newer than what the lead read out. Stopping their next tap after such an update is only tested.

**Opening or reloading an order counts as a fresh look.** So a lead who reloads it, or leaves it and
comes back, isn't told that it changed before that, and should read it again. A phone may reload a
tab by itself after a call.

Picks and marks go by a dish's name, whatever its capitals and the spaces at its ends. Which names
that makes the same is only tested.

**One person's meal** (share/meals.stet)
- You get your pick if it's on the menu, or else the cheapest dish that has all your fallback's
  labels, and you're missing only if there's neither. Of equally cheap dishes, you get the first on
  the menu. A vegetarian's fallback is always a dish that's marked vegetarian or vegan.
- The menu that a town's meals come from has all of its dishes but those that are sold out.
- Changing only the capitals or end spaces in a menu's names changes nobody's meal, and nothing
  that's sold out.

**Labels that were taken off** (share/dish_labels.stet)
- If an edit of a town takes a label off a dish that keeps its row or its name, that's recorded
  until a dish with that row or name has the label again. That the form then saves it only if the
  lead ticks it is only tested, and the server doesn't check that.

**Every change to the saved data** (src/rules.stet). These are proved for every mutation, and also
checked as each change is saved. They don't look at rows that were saved before a rule was added.
- An order is made from the picks and fallbacks at the moment of choosing, and lists everyone who is
  on the road exactly once.
- While a town is live, no pick or kitchen note changes, and nor does the fallback of anyone
  who stays on the crew. No menu changes either, but for that town's marks and prices.
- A night's order starts as not placed, and keeps its town, its people and their fallbacks. It can
  only be called off whole, and not while it's marked as placed. A night has room for only one. The
  record of a call-off names its town.
- No order has a sold-out dish. Who gets which dish changes only by a mark, and is then what those
  people's picks and fallbacks give without the sold-out dishes. The stand-in for a fallback that an
  earlier release lost is only tested.
- In an order, "cheapest" goes by the prices that the town was chosen with. So once a price has been
  corrected, a fallback may get a dish that's no longer the cheapest.
- Each meal in an order has the price that's on its town's menu, through every correction and mark.
- No mark changes the record of what the kitchen was told. That's only replaced by the whole order,
  or forgotten. That this happens only at "placed", "phoned" or "canceled" is only tested.
- A new town has nothing sold out, and an edit of a town keeps its marks. No mark changes anyone's
  pick, fallback or note.
- A pick is of a dish that's on that town's menu and isn't sold out at the time, and from someone
  who is on the road. A dropped town's picks go with it.
- Nobody picks in a town, chooses it or adds it after its closing time. That's the first moment at
  which its time zone's clocks show its listed last orders, by the built-in tz database. Which of
  that database's zones is meant is only tested.
- A town that's added or edited closes as its clocks show its last orders, and at least 30 minutes
  before its night ends. That every such time is accepted, and the latest time that a refusal gives,
  are only tested.
- A town is only added if the night has fewer than eight.
- Only the current night's towns, picks, order and call-off change, and a night runs from 10:00 UTC
  to 10:00 UTC.
- Only you change your picks, your fallback and your note, except that picks go with a dropped town,
  and a fallback goes when you leave the crew. Only a lead changes the towns, their marks and
  prices, the order, or who is on the crew.

**What the screens are sent.** These proofs stop at the server's reply, so drawing it is only tested.
- In the order that a lead reads out, each line has just the people who get that dish, and costs its
  price for each of them. Everyone in the order is on one line or is listed as missing. The total is
  the sum of the lines, and of the meals. On its own night, each eater's saved note is beside them.
- A kitchen that makes the listed changes to what it was last told has exactly the order, person by
  person. Only those whose dish differs are listed. On the order's own night, their notes are beside
  them, and so are the warnings on what's added.
- You're told that a change is waiting exactly when your own is, and the board exactly when
  anyone's is.
- A mark that's accepted marks just that dish, and does what the lead was shown: the same people
  move to the same dishes, with those warnings, and the same people are unfed.
- A correction that's accepted gives that dish the new price, and changes nothing else about any
  town, and no pick. Everyone keeps their dish, what the kitchen was told stays, and the same people
  have changes waiting.
- "Placed", "phoned" and "canceled" are refused if the order has been replaced, or anyone's dish has
  changed, since the lead saw it. Once one is accepted, no changes are left.
- The people shown as unfed in a town are exactly those whom its order lists as missing, or would if
  it were chosen now. When a lead chooses, the order is missing just the people that they were
  shown, even if two share a name.
- The meal that you're shown for a town is the one that its order has for you, or would have. The
  totals on the lead's board and in "Our stops" are those of the orders.
- Each of tonight's towns is on your screen and on the lead's board.
- If your meal in a town is your own pick, you're warned of each label that you saw on it and that
  it has lost since, and of no other. The lead's board has everyone's warnings, and so does an order
  on its own night. While the town is live, only a mark changes them. An earlier night's order has
  none.
- A town is shown with just the dishes on its menu that are marked, and with its last orders and
  time zone. It counts down to its closing time, or to the end of the night if that's sooner.

**That fair requests succeed**
- A pick is accepted and saved if you're on the road, the dish is on the menu and isn't sold out,
  the town is open and none is live. A lead can always choose an open town that's as they saw it, if
  none is live. They can always read an order, and call off tonight's if it's as they saw it and
  isn't placed.
- A lead can always confirm a mark that's as they saw it, in any of tonight's towns unless another
  is live, whatever the time and whether or not the order is placed.
- A lead can always correct a price on tonight's order if that order and that price are as they saw
  them, and is refused otherwise. That holds even after last orders, once the order is placed, or
  while the dish is sold out.
- If a change to a fallback, a kitchen note or being on the road is accepted, it's saved as it was
  asked for. That such a change is accepted is only tested.

**Privacy** (src/privacy.stet). It covers the three queries that aren't for leads alone, including
their refusals, but not how long they take.
- What they send to the crew doesn't depend on anyone else's kitchen note, and only one function can
  read a note. What they send to someone who is waiting depends on nothing saved but their own name.
- What they send to the crew doesn't depend on the labels that anyone else picked with, which decide
  that person's warnings. Here, that a refusal is worded the same is only tested.
- A town's headcount and list of unfed stay the same if someone switches between two dishes that
  aren't sold out. That the rest of the crew's screen hides others' picks and fallbacks is only
  tested.
- The crew see who is missing from an order. Beyond that, their screen and the order's row in "Our
  stops" don't depend on which dish it has for anyone else, on their fallback there, or on whether
  they have a change waiting. Here too, that a refusal is worded the same is only tested.

## What's only tested
`stet test --scripts` covers the rest, with the real page against the real server.

- That the other jobs can be done, such as listing a town or letting someone in, and that people are
  told why when they can't. That the crew is whoever has been let in and hasn't been disabled.
- Everything that the page does with a reply, including the order's count of meals, where warnings
  are drawn, the tap that keeps a dish, the notices about a sold-out pick and on an earlier night's
  order, the text that's copied, and a freeze's, a mark's or a new price's reaching a screen that's
  open. A screen with no signal can't hear of those, but its picks are refused.
- That a corrected price outlasts a call-off and is offered to a new town, and that it doesn't stop
  a lead who is about to confirm a mark, or to say that the order is placed or phoned.
- That a lead has to look again once their open order has changed, whatever their signal and their
  own saves, and isn't stopped otherwise. src/looking_model.tests plays generated evenings of that.
- That a label which one lead took off doesn't come back with another's form, and that a respelled
  dish keeps its pickers' warnings and is shown as newly spelled.
- Reading a pasted menu, the number that the Phone button dials, keeping a town's form through a
  reload, and the warning about a pick that has left the menu. A pasted line whose only $ is on an
  extra, as in "Burger 10 add bacon $2", is read at that price, so look over what's added.
- That the crew can't learn each other's dishes, fallbacks or addresses in any other way, and that
  no mutation's reply gives a secret away. Who would go unfed is no secret, so it can hint at
  someone's fallback, or at their pick once that sells out.
- That the parts fit together. src/model.tests plays generated evenings on the server and on a plain
  model, and compares them after each step.
- Stale screens, lost replies, crashes, and races between picking, choosing, marking, correcting,
  placing and calling off. A normal run tries each race in only four orders, and
  `stet test --for 1m` tries more.
- The largest night, on the built server. That script is skipped between 9:29 and 10:00 UTC, since
  it needs a town that's open.

That a menu has 1 to 100 dishes with names of their own, and the limits on prices and lengths, are
checked at run time, as each request is read. That someone who has just been let in is on the crew
is checked on every call.

## Finding your way
- share/ has the menus and the rule for one person's meal, which the page uses too.
- src/ is the server. Start with state.stet, rules.stet and access.stet.
- site/ is the page, which starts in site/src/app.stet.

The page uses Stet's look, tables, tabs, menus, dialogs, toasts, combobox, drafts and icons. It
leaves out MultiSelect, since six labels fit in a row and take one tap each, and extra/sortable,
since a menu stays in the order that the restaurant prints it. Its countdowns don't use
widgets/relative_time, since they have to follow the server's clock. The dish to mark or correct is
picked from a list of buttons and not from a combobox, so that a lead who is on the phone needn't
type its name.

## Putting it online
Stet's pages are experimental, and `stet doc KNOWN.pages` lists their known bugs.

For a hosting service, run `stet release --verify --target x86_64-linux-gnu` and then `stet deploy docker`, which adds a Dockerfile and out/backup. Ship everything in out/, and give it these settings. `stet doc DEPLOY BACKUPS` has the rest.
- HOST=0.0.0.0 serves other machines, and PORT is 8080 by default. HOSTS lists the names that people call it by, separated by commas, such as notes.example.com or a router's nas.lan or nas.fritz.box. The server refuses any other, apart from an address or a local name such as localhost.
- STET_BEHIND_PROXY=https says that a proxy in front of it handles TLS. With no proxy, as on a local network, set it to `none`. Passwords and cookies then travel unencrypted.
- DATA is the folder that it saves in, which has to be on a disk that lasts. After the first start, set DATA_THERE=1, so that it won't start empty if that disk is missing. Back it up with `out/backup --from FOLDER --to NEW_FOLDER`, and never with cp.
- ADMIN_EMAIL and ADMIN_PASSWORD add an admin. Use an address that's yours, since its mail can reset the password. If no admin can sign in, a new address adds another.
- SMTP is the mail relay's HOST:PORT, and SMTP_LOGIN is user:password@HOST if it needs a login. MAIL_FROM is the sender's address, and SITE_URL is where a mail's links lead.
