# Dinner Wherever We Stop

A storm research convoy doesn't know until evening where it will sleep. Each morning its logistics
lead lists a few towns, each with a menu and a last time for orders. The crew pick a meal in each,
or leave it to a fallback such as "any vegetarian dish", and everyone can see who would go unfed
where. When the lead chooses a town, every screen freezes, and the lead gets an order to phone in.

    ADMIN_EMAIL=you@example.com ADMIN_PASSWORD=a-long-password stet run --watch

Open http://127.0.0.1:8081 and sign in with those. An admin can do all that a lead can, so add a
town under Towns, and invite people under Crew. `stet run` prints the mail that it would send, and
needs Node 22.15 or later. The server also starts with no settings, but then has nobody to let
newcomers in. Any admin can demote or disable another.

[NOTES.md](NOTES.md) has the rules, and the questions that the brief left open.

## What's proved
`stet prove` shows these for every input, trusting Stet's store to work as it says.

- You get your pick if it's on the menu, or else a cheapest dish that has all your fallback's
  labels, and you're missing only if there's neither. A vegetarian's fallback is always a dish
  that's marked vegetarian or vegan.
- An order is made from the picks and fallbacks at the moment of choosing, and lists everyone who is
  on the road exactly once. Grouping it by dish leaves nobody's meal out, and repeats none.
- While a town is live, no pick, menu or kitchen note changes, and nor does the fallback of anyone
  who stays on the crew.
- A night's order is never edited. It can only be called off whole, and not while it's marked as
  placed. A night has room for only one.
- Nobody picks in a town, or chooses it, after its saved closing time, and only the current night's
  towns, picks and order change. Working out that time, and which night it is, is only tested.
- Only you change your picks, your fallback and your note, except that picks go with a dropped town,
  and a fallback goes when you leave the crew. Only a lead changes the towns, the order, or who is
  on the crew.
- One function can read a kitchen note, and it gives nothing to anyone but the note's owner or a
  lead. That it's told who is really asking is only tested.

Those about saved data (src/rules.stet) are proved for every mutation, and also checked as each
change is saved. They say what can't happen, and not that a fair request succeeds.

## What's only tested
`stet test --scripts` covers the rest, with the real page against the real server.

- That each person can do their job, and is told why when they can't.
- Everything that a screen shows, including the totals, the lists of who is unfed, and the freeze's
  reaching a screen that's open. A screen with no signal can't hear of it, but its picks are refused.
- Which of two equally cheap dishes a fallback gets, and reading a pasted menu.
- That the crew can't learn each other's dishes, notes or addresses, and that a newcomer can't learn
  the towns. Who would go unfed is no secret, so it can hint at someone's fallback.
- Stale screens, two leads choosing at once, a pick that races the choice, lost replies and crashes.

## Finding your way
- share/ has the menus and the rule for one person's meal, which the page uses too.
- src/ is the server. Start with state.stet, rules.stet and access.stet.
- site/ is the page, which starts in site/src/app.stet.

The page uses Stet's look, tables, tabs, menus, dialogs, toasts, combobox and icons. It leaves out
MultiSelect, since six labels fit in a row and take one tap each, and extra/sortable, since a menu
stays in the order that the restaurant prints it. Its countdowns don't use widgets/relative_time,
since they have to follow the server's clock.

## Putting it online
Stet's pages are experimental, and `stet doc KNOWN.pages` lists their known bugs.

For a hosting service, run `stet release --verify --target x86_64-linux-gnu` and then `stet deploy docker`, which adds a Dockerfile and out/backup. Ship everything in out/, and give it these settings. `stet doc DEPLOY BACKUPS` has the rest.
- HOST=0.0.0.0 serves other machines, and PORT is 8080 by default. HOSTS lists the names that people call it by, separated by commas, such as notes.example.com or a router's nas.lan or nas.fritz.box. The server refuses any other, apart from an address or a local name such as localhost.
- STET_BEHIND_PROXY=https says that a proxy in front of it handles TLS. With no proxy, as on a local network, set it to `none`. Passwords and cookies then travel unencrypted.
- DATA is the folder that it saves in, which has to be on a disk that lasts. After the first start, set DATA_THERE=1, so that it won't start empty if that disk is missing. Back it up with `out/backup --from FOLDER --to NEW_FOLDER`, and never with cp.
- ADMIN_EMAIL and ADMIN_PASSWORD add an admin. Use an address that's yours, since its mail can reset the password. If no admin can sign in, a new address adds another.
- SMTP is the mail relay's HOST:PORT, and SMTP_LOGIN is user:password@HOST if it needs a login. MAIL_FROM is the sender's address, and SITE_URL is where a mail's links lead.
