@import "stet/look";

/* Storm-cloud blue, with the amber of a diner's sign against it. */
@palette { color: #2b5c8a; gray: cool }

:root {
  --storm: #16222f;
  --storm-light: #2c4358;
  --neon: #ffbe4d;
  --radius: 0.625rem;
  --font-size: 0.9375rem;
}

/* The frame */
.shell > header {
  --accent: var(--storm-light);
  --secondary: var(--storm-light);
  color: var(--foreground);
}
.shell > header, .shell > header > nav { background: var(--storm) }
.shell > header [aria-current] svg { color: var(--neon) }
.shell > header .brand { white-space: nowrap }
.brand svg { background: var(--neon); color: var(--storm) }
.alert { max-width: none }
.account { display: flex; align-items: center; gap: 0.5rem; color: inherit; text-decoration: none }
.shell > header > nav a { position: relative }
.waiting-count {
  min-width: 1.125rem;
  padding-inline: 0.25rem;
  border-radius: 1rem;
  background: var(--neon);
  color: var(--storm);
  font: 600 0.75rem/1.125rem var(--font-sans);
  text-align: center;
}
.account-forms { align-items: start }
.refusal h1 { font-size: 1.25rem }

@media (width < 64rem) {
  .account .wide-only { display: none }
}

@media (48rem <= width < 56rem) {
  .shell > header > nav svg { display: none }
}

/* Signing in */
.entrance { display: grid; grid-template-columns: 1fr 1fr; min-height: 100dvh }
.entrance > .stack { width: min(24rem, 100% - 2rem); margin: auto; padding-block: 2rem }
.pitch {
  display: grid;
  align-content: center;
  gap: 1rem;
  padding: clamp(1.5rem, 6vw, 5rem);
  background: linear-gradient(var(--storm) 30%, var(--storm-light) 78%, #8a6a45 96%, #d99a42);
  color: #dbe5ee;
  font-size: 1.125rem;
}
.pitch svg { width: 3.5rem; height: 3.5rem; color: var(--neon) }
.pitch p { max-width: 28rem; margin: 0 }
.pitch .name {
  color: white;
  font-size: clamp(1.75rem, 4vw, 3rem);
  font-weight: 700;
  line-height: 1.1;
}
.signed-out { visibility: hidden }
.sign-in-again { width: 26rem; border: 0; background: none; box-shadow: none }
.sign-in-again[open] { display: grid; gap: 1rem }
.sign-in-again > .row { order: -1 }
.sign-in-again::backdrop { background: var(--background) }
fieldset[name=code] { display: contents }

@media (width < 48rem) {
  .waiting-count { position: absolute; top: 0.25rem; inset-inline-start: calc(50% + 0.5rem) }
  .entrance { grid-template: auto 1fr / 1fr }
  .entrance > .stack { margin-top: 0 }
  .pitch { padding-bottom: 3rem; font-size: 1rem }
}

/* Towns */
.deadline { display: flex; align-items: center; gap: 0.375rem; font-size: 0.875rem }
.deadline:not(.warning, .danger) { color: var(--muted-foreground) }
.town-cards {
  display: grid;
  grid-template-columns: repeat(auto-fill, minmax(min(18.5rem, 100%), 1fr));
  gap: 1rem;
}
.town-card { display: flex; flex-direction: column; gap: 0.75rem; overflow-wrap: anywhere }
.town-card > header {
  display: grid;
  grid-template-columns: 1fr auto;
  align-items: start;
  gap: 0.5rem;
}
.town-card > * { margin: 0 }
.town-card h2 { font-size: 1.25rem }

/* A town's form */
.earlier-towns { max-width: 26rem }
.town-form { max-width: none }
.place-fields {
  display: grid;
  grid-template-columns: repeat(auto-fit, minmax(min(10rem, 100%), 1fr));
  gap: 1rem;
  align-items: start;
}
.dish-fields {
  display: grid;
  grid-template-columns: 1fr 6rem auto auto;
  gap: 0.5rem;
  align-items: start;
}
.dish-fields input { width: 100% }
.dish-fields .taken-off { grid-column: 1 / -1 }
.paste-box { padding: 1rem; border-radius: var(--radius); background: var(--muted) }
.label-boxes { display: flex; flex-wrap: wrap; gap: 0.375rem }
.label-boxes label {
  position: relative;
  display: flex;
  align-items: center;
  min-height: 2.125rem;
  padding-inline: 0.625rem;
  border: 1px solid var(--border);
  border-radius: 2rem;
  color: var(--muted-foreground);
  font-size: 0.8125rem;
  cursor: pointer;
}
.label-boxes input {
  position: absolute;
  inset: 0;
  width: 100%;
  height: 100%;
  margin: 0;
  opacity: 0;
  cursor: pointer;
}
.label-boxes label:has(:checked) {
  border-color: var(--success);
  background: var(--success);
  color: var(--background);
}
.label-boxes label:has(:focus-visible) { outline: 2px solid var(--ring); outline-offset: 2px }

@media (width < 64rem) {
  .dish-fields {
    grid-template-columns: 1fr 5.5rem auto;
    padding-bottom: 1rem;
    border-bottom: 1px solid var(--border);
  }
  .dish-fields .label-boxes { grid-area: 2 / 1 / auto / -1 }
}

/* Meals, and who would be fed */
.meal { display: flex; align-items: start; gap: 0.375rem; overflow-wrap: anywhere }
.meal svg { flex: none; margin-top: 0.2em }
.meal.picked svg { color: var(--success) }
.meal.fallback svg { color: var(--primary-text) }
.meal.missing { color: var(--destructive); font-weight: 500 }
.meal.warned svg { color: var(--destructive) }
.meal small { color: var(--muted-foreground) }
.label-warning {
  margin: 0;
  padding: 0.125rem 0.5rem;
  border-inline-start: 0.25rem solid var(--destructive);
  border-radius: 0.25rem;
  background: var(--destructive-soft);
  font-weight: 500;
  overflow-wrap: anywhere;
}
:is(.slip, .changes, .meal-grid) .label-warning { width: fit-content; margin-top: 0.375rem }
.headcount { display: grid; gap: 0.5rem }
.seats { display: flex; gap: 2px }
.seats span { flex: 1; height: 0.5rem; border-radius: 2px; background: var(--success-mark) }
.seats .unfed {
  background: var(--destructive-soft);
  box-shadow: inset 0 0 0 1px var(--destructive);
}

/* Picking a meal */
.coverage:empty { display: none }
.town-tabs { display: grid; gap: 1rem; align-content: start; overflow-wrap: anywhere }
.town-tabs [role=tablist] {
  display: grid;
  grid-template-columns: repeat(auto-fit, minmax(min(10rem, 100%), 1fr));
  gap: 0.5rem;
  overflow: visible;
  border: 0;
  box-shadow: none;
}
.town-tabs [role=tab] {
  display: flex;
  flex-direction: column;
  justify-content: start;
  align-items: start;
  gap: 0.25rem;
  height: auto;
  margin: 0;
  padding: 0.75rem;
  border: 1px solid var(--border);
  border-radius: var(--radius);
  background: var(--card);
  box-shadow: none;
  color: var(--foreground);
  font-weight: 400;
  text-align: start;
  white-space: normal;
}
.town-tabs [role=tab] .deadline { margin-top: auto }
.town-tabs [role=tab] strong { font-size: 1.0625rem }
.town-tabs [role=tab][aria-selected=true] {
  border-color: var(--ring);
  background: var(--selected);
  box-shadow: 0 0 0 1px var(--ring);
}
.town-tabs [role=tabpanel] { margin: 0; padding: 1.25rem }
.town-tabs [role=tabpanel] > * { margin-block: 0 }
.menu-header { display: grid; grid-template-columns: 1fr auto; align-items: start; gap: 0.5rem }
.dishes { display: grid; gap: 0; margin: 0; padding: 0; border: 0 }
.dish {
  display: grid;
  grid-template-columns: auto 1fr auto;
  align-content: center;
  align-items: center;
  gap: 0.75rem;
  min-height: 3rem;
  padding: 0.5rem 0.75rem;
  border-top: 1px solid var(--border);
  font-weight: 400;
}
.dish .about { display: flex; flex-wrap: wrap; align-items: center; gap: 0.25rem 0.375rem }
.dish .name { margin-inline-end: 0.25rem; font-weight: 500 }
.dish:has(:checked) { background: var(--success-soft) }
.warned .dish:has(:checked) { background: var(--destructive-soft) }
.dishes:enabled .dish:not(.is-sold-out) { cursor: pointer }
.dishes:enabled .dish:hover:not(.is-sold-out, :has(:checked)) { background: var(--muted) }

/* Sold-out dishes, and corrected prices */
.dish.is-sold-out:has(:checked) { background: var(--warning-soft) }
.is-sold-out :is(.name, .number) { color: var(--muted-foreground); text-decoration: line-through }
.sold-out { font-size: 0.875rem; font-weight: 500; overflow-wrap: anywhere }
:is(.marking, .pricing) { overflow-wrap: anywhere }
.marking > h2:focus { outline: none }
:is(.marking, .pricing) > header {
  display: flex;
  justify-content: space-between;
  align-items: center;
}
:is(.marking, .pricing) .dishes button {
  display: flex;
  justify-content: space-between;
  align-items: center;
  gap: 0.75rem;
  min-height: 3.25rem;
  padding: 0.5rem 0.25rem;
  border-top: 1px solid var(--border);
  border-radius: 0;
  font-weight: 500;
}
:is(.marking, .pricing) .dishes button:hover { background: var(--muted) }
:is(.marking, .pricing) .dishes small { flex: none; color: var(--primary-text) }
.moves { display: grid; gap: 0.5rem; margin: 0; padding: 0; list-style: none }
.moves:empty { display: none }
.moves :is(li, p) { margin: 0 }

/* A fallback and a note */
.with-aside {
  display: grid;
  grid-template-columns: minmax(0, 1fr) 19rem;
  gap: 1.5rem;
  align-items: start;
}
.with-aside > .empty {
  align-self: stretch;
  border: 1px dashed var(--input);
  border-radius: calc(var(--radius) * 1.5);
}
.preferences h2 { display: flex; align-items: center; gap: 0.5rem }
.preferences h2 svg { color: var(--primary-text) }
.note { display: flex; gap: 0.375rem; color: var(--muted-foreground); overflow-wrap: anywhere }
.note svg { flex: none; margin-top: 0.2em }
.on-road { padding-top: 1rem; border-top: 1px solid var(--border) }
.preview {
  display: grid;
  grid-template-columns: auto 1fr;
  gap: 0.375rem 1rem;
  margin: 0;
  padding: 0.75rem;
  border-radius: var(--radius);
  background: var(--muted);
}
.preview dt, .preview dd { margin: 0; font-size: inherit }
.preview small { display: none }

@media (width < 60rem) {
  .with-aside { grid-template-columns: minmax(0, 1fr) }
}

/* An order */
.slip, .changes { display: grid; gap: 1rem; overflow-wrap: anywhere }
.slip { border-top: 0.375rem solid var(--neon) }
.changes { border-top: 0.375rem solid var(--destructive) }
.changes > * { margin: 0 }
.changes h3 { margin: 0 0 0.5rem; font-size: 1.125rem; text-transform: uppercase }
.slip hgroup { margin: 0 }
:is(.slip, .changes) h2 { font-size: 1.25rem }
:is(.slip, .changes) ul { margin: 0; padding: 0; list-style: none }
:is(.slip, .changes) li {
  display: grid;
  grid-template-columns: 2.5rem 1fr auto;
  gap: 0.5rem;
  align-items: baseline;
  margin: 0;
  padding-block: 0.75rem;
  border-top: 1px dashed var(--input);
}
:is(.slip, .changes) :is(li strong, .quantity) { font-size: 1.125rem; font-weight: 600 }
:is(.slip, .changes) small { display: block; color: var(--muted-foreground) }
:is(.slip, .changes) p { margin: 0 }
:is(.slip, .changes) .kitchen-note {
  width: fit-content;
  margin-top: 0.375rem;
  padding: 0.125rem 0.5rem;
  border-radius: 0.25rem;
  background: var(--warning-soft);
}
.slip .total {
  display: flex;
  justify-content: space-between;
  align-items: baseline;
  gap: 1rem;
  max-width: none;
  margin-top: -1rem;
  padding-top: 1rem;
  border-top: 2px solid;
}
.slip .total strong { flex: none; font-size: 1.25rem }
.order-steps { --gap: 0.75rem }
.order-steps h2 { display: flex; align-items: center; gap: 0.5rem }
.order-steps > :is(button, .button) { width: 100% }

@media print {
  .screen-only, .shell > header { display: none }
  .with-aside { display: block }
}

/* The town that's live */
.live-banner {
  display: flex;
  flex-wrap: wrap;
  align-items: center;
  gap: 1.25rem 2rem;
  padding: 1.5rem;
  border-bottom: 0.375rem solid var(--neon);
  border-radius: calc(var(--radius) * 1.5);
  background: linear-gradient(var(--storm), var(--storm-light));
  color: white;
  overflow-wrap: anywhere;
}
.live-banner hgroup { flex: 3 1 20rem }
.live-banner h2 { font-size: 2.25rem; line-height: 1.15 }
.live-banner p { color: #dbe5ee }
.live-banner .eyebrow {
  display: flex;
  align-items: center;
  gap: 0.375rem;
  color: var(--neon);
  font-weight: 600;
}
.live-banner hgroup .missing { color: #ffb4ab }
.live-banner .button { background: var(--neon); color: var(--storm) }
.my-order {
  display: grid;
  flex: 1 1 16rem;
  gap: 0.25rem;
  padding: 1rem;
  border-radius: var(--radius);
  background: rgb(0 0 0 / 0.3);
  font-size: 1.125rem;
}
.my-order > small { color: #dbe5ee; font-size: 0.875rem }
.my-order > .notice { color: var(--neon); font-weight: 500 }

/* Comparing towns */
.town-card > footer {
  display: flex;
  justify-content: space-between;
  align-items: center;
  gap: 0.5rem;
  margin-top: auto;
  padding-top: 0.5rem;
}
.town-card.is-live { border-color: var(--warning-mark); box-shadow: 0 0 0 1px var(--warning-mark) }
.traveler { display: grid }
.traveler small { color: var(--muted-foreground); font-weight: 400 }
.meal-grid thead :is(th, th *) { white-space: normal }
.meal-grid td:has(.missing) { background: var(--destructive-soft) }

/* The crew */
.newcomers { border-color: var(--warning-mark) }
.person { display: flex; align-items: center; gap: 0.75rem; overflow-wrap: anywhere }
