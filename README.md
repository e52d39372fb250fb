# Dinner Wherever We Stop

This web app orders dinner for a storm research convoy, which doesn't know until evening where it
will sleep. Each morning the logistics lead lists a few towns, each with a menu and a last time for
orders. The crew pick a meal in each town, or leave it to a fallback such as "any vegetarian dish",
and everyone can see who would go unfed where.

When the lead chooses a town, everyone's picks freeze, and the lead gets an order to phone in. If
the kitchen then runs out of a dish, the lead marks it as sold out, and gets the changes to phone in
too. The lead can also correct a price from the order.

## From an empty server to a placed order
You need Stet, and Node 22.15 or later. Start the server from this folder.

    ADMIN_EMAIL=you@example.com ADMIN_PASSWORD=a-long-password stet run --watch

1. Open http://127.0.0.1:8081, and sign in with that address and password. You're an admin, who can
   do all that a lead can.
2. Press **Add a town**. Enter Winslow as the town and Corner Diner as the restaurant. Set its last
   orders to 2:30 AM, and its time zone to Arizona. That's the latest that a town can close, so this
   works at any time but from 9:30 to 10:00 UTC.
3. Press **Paste a menu**, and paste these lines. Press **Add 2 dishes**, then **Add to tonight**.

       Cheeseburger 10.00
       Bean chili 9.50 vegan, gluten-free

4. Under **Crew**, press **Invite someone**. Enter Ann and ann@example.com, and press **Invite**.
   `stet run` prints her invitation instead of mailing it.
5. Under **My dinner**, pick Bean chili.
6. Under **Towns**, Winslow says "1 of 2 fed. Ann would go unfed." Press **Stop here**, and then
   **Freeze picks and get the order**.
7. The order has 1 Bean chili for $9.50, and lists Ann as missing. This is when you'd phone the
   restaurant. Press **I've placed the order**, and the screen says "The order is placed".

## What's proved
`stet prove` shows these for every input to the server. It trusts Stet's store, and Stet's word for
who is calling and what time it is. It takes the page's word for what someone saw, and it says
nothing about a call that panics, or about rows that were saved before a rule was added.

- **Everyone gets the right meal.** That's their pick, or else the cheapest dish that has all their
  fallback's labels, or else they're missing. It's never a sold-out dish. Changing a dish's capitals
  or end spaces changes no meal and no mark.
- **Choosing freezes the night.** Only one town is live, and its order has everyone who is on the
  road once. Picks, fallbacks, notes and menus then stay as they are, but for that town's marks and
  prices, and the fallback of someone who leaves the crew.
- **Only a mark changes who gets which dish.** It does what the lead was shown, and goes by the
  prices that the town was chosen with. A correction changes one price, and nobody's dish.
- **An order adds up.** Its lines have the right people and costs. On its own night they also have
  each person's kitchen note, and warn of each label that a pick has lost. What the kitchen was
  told, with the listed changes made, is the order.
- **The server's replies agree with the order.** That goes for your meal, the totals, the label
  warnings, and who would go unfed.
- **A tap on an old order is refused.** "Placed", "phoned" and "canceled" save nothing if the order
  has been replaced, or anyone's dish has changed, since the one that the page says was read. A
  placed order can't be called off.
- **Deadlines hold.** Nobody picks in a town or chooses it after its last orders, and a night that's
  over never changes.
- **Only you set your picks, your fallback and your note,** though a pick goes with a dropped town.
  Only a lead changes the towns, the order, or who is on the crew.
- **Fair requests succeed.** A pick, a choice, a mark, a correction or a call-off is accepted
  whenever the rules allow it and it's as the person saw it.
- **A label that's taken off a dish is recorded** until the dish has it again, so long as that edit
  leaves the dish its row or its name.
- **The crew's queries keep these secrets.** Their replies don't depend on anyone else's kitchen
  note or label warnings, or on which dish the order has for someone else who is fed. Someone who is
  waiting to be let in is told nothing that's saved but their own name.

## What's only tested
`stet test --scripts` covers the rest, mostly with the real page against the real server.

- The tests check what the page draws, copies and prints, and that an open screen follows a change.
- They check that the page keeps track of what a lead has read of an order, and that a town's form
  doesn't put back a label that was taken off. The server relies on the page for both.
- They check the other jobs, such as listing a town, pasting a menu, setting a fallback and letting
  someone in, and that people are told why when they're refused.
- They check which spellings count as the same dish, which clocks each time zone means, and the
  stand-in for a fallback that an earlier release lost.
- They check that the crew can't learn each other's picks, fallbacks or addresses in any other way,
  such as from a refusal. Who would go unfed is no secret, so it can hint at someone's fallback or
  sold-out pick.
- They compare generated evenings with a plain model, and try lost replies, crashes and races. Each
  race is tried in only four orders, and `stet test --for 1m` tries more.
- They take the built server through the largest night, except between 9:29 and 10:00 UTC.

The limits on menus, prices and lengths are checked as each request is read.

## Known limits
- Opening or reloading an order counts as a fresh look, so a lead isn't told that it changed before
  that. A phone may reload a tab by itself after a call, so read the order again.
- If a restaurant was listed twice on one night, a new town is only offered the later listing, which
  may lack a corrected price.
- A corrected price is lost if its town is called off and then dropped.
- A call-off says that picks are open again, even after last orders, when nobody can pick.
- The search in "Our stops" doesn't find "Placed" or "Not placed". It finds "33.50", but not
  "$33.50".
- A pasted line with a doubtful price is accepted, so look over what's added. "Burger 10 add bacon
  $2" and "Combo 2" both become $2 dishes.
- "Start from an earlier town" replaces what's in the form without asking.
- Someone who is disabled while they're off the road is back on it once they're enabled.
- The Phone button only appears for a number that has an area code, and takes any three digits for
  one. So for "Hwy 281 555-0142" it dials (281) 555-0142.

## Finding your way
[NOTES.md](NOTES.md) has the rules in full. The folder share/ has the menus and the rule for one
person's meal. The server is in src/, where state.stet has what's saved, dinners.stet works out who
gets what, and rule_list.stet names the rules. The page starts in site/src/app.stet.

The page uses Stet's look, tables, tabs, menus, dialogs, toasts, combobox, drafts and icons. It
leaves out MultiSelect, since six labels fit in a row and take one tap each, and extra/sortable,
since a menu stays in the order that the restaurant prints it. Its countdowns don't use
widgets/relative_time, since they have to follow the server's clock. The dish to mark or correct is
picked from a list of buttons and not from a combobox, so that a lead who is on the phone needn't
type its name.

## Putting it online
Stet's pages are experimental, and `stet doc KNOWN.pages` lists their known bugs.

For a hosting service, run `stet release --verify --target x86_64-linux-gnu` and then `stet deploy docker`, which adds a Dockerfile and out/backup. Ship everything in out/, and give it these settings. `stet doc DEPLOY BACKUPS` has the rest.
- HOST=0.0.0.0 serves other machines, and PORT is 8080 by default. HOSTS lists the names that people call it by, separated by commas, such as notes.example.com or a router's nas.lan or nas.fritz.box. The server refuses any other, apart from an address or a local name such as localhost.
- STET_BEHIND_PROXY=https says that a proxy in front of it handles TLS. With no proxy, as on a local network, set it to `none`. Passwords and cookies then travel unencrypted.
- DATA is the folder that it saves in, which has to be on a disk that lasts. After the first start, set DATA_THERE=1, so that it won't start empty if that disk is missing. Back it up with `out/backup --from FOLDER --to NEW_FOLDER`, and never with cp.
- ADMIN_EMAIL and ADMIN_PASSWORD add an admin. Without one, there's nobody to let newcomers in. Use an address that's yours, since its mail can reset the password. If no admin can sign in, a new address adds another. Any admin can demote or disable another.
- SMTP is the mail relay's HOST:PORT, and SMTP_LOGIN is user:password@HOST if it needs a login. MAIL_FROM is the sender's address, and SITE_URL is where a mail's links lead.
