@import "stet/look";

/* The build works out the page's colors from this one. `stet doc PAGE-PARTS.look` has the other settings, and the classes. */
@palette { color: #23406b; gray: warm }

:root {
  --font-heading: "Iowan Old Style", "Palatino Linotype", Palatino, Charter, Georgia, serif;
  --radius: 6px;
}

/* Any text can be typed, such as a link with nowhere to break. */
body { overflow-wrap: anywhere }

/* Each side keeps its color on every screen. Red, amber and green are left for a witness's status. */
.claimant, .claimant_team { --side: light-dark(#17648c, #72bde6) }
.respondent, .respondent_team { --side: light-dark(#77459b, #c9a2e8) }
.badge:is(.claimant, .claimant_team, .respondent, .respondent_team) {
  color: var(--side);
  background: color-mix(in srgb, var(--side) 12%, transparent);
}

.side-name { color: var(--side, inherit) }

/* The links between a hearing's screens */
.sections { display: flex; gap: 1.5rem; overflow-x: auto; box-shadow: inset 0 -1px var(--border) }
.sections ~ :is(header, hgroup) { margin-block: 1.75rem 1rem }
.sections + .stats { margin-block: 0.75rem 1.5rem }
.sections + .stats > div { border: 0 }
.sections a { padding-block: 0.6rem; border-bottom: 2px solid transparent; color: var(--muted-foreground); font-weight: 500; text-decoration: none; white-space: nowrap }
.sections a:hover { color: var(--foreground) }
.sections a[aria-current] { border-color: var(--primary-text); color: var(--foreground) }

.pairs { display: grid; gap: 1rem; grid-template-columns: repeat(auto-fit, minmax(min(26rem, 100%), 1fr)) }
.list small { white-space: normal }
.shell > header { height: auto; min-height: 3.25rem }
.account { flex-wrap: nowrap; color: inherit; text-decoration: none }
.account .wide-only { max-width: 30vw; white-space: normal }
.sign-in-address { padding: 0.1rem 0.4rem; border-radius: 4px; background: var(--muted); color: var(--foreground); font-family: ui-monospace, monospace }
.sign-in-address svg { display: inline; width: 1em; height: 1em; margin-inline-end: 0.35em; vertical-align: -0.15em }
.origin { color: var(--muted-foreground); font-size: 0.85rem }

/* Forms */
.form-dialog { width: 34rem }
.field { display: grid; gap: 0.25rem; align-content: start }
.field-row { display: grid; gap: 1rem; grid-auto-flow: column; grid-auto-columns: minmax(0, 1fr) }
.sessions { --gap: 0.5rem }
.sessions input { flex: 1; width: 0 }
.sessions .field-error { flex-basis: 100%; order: 1 }
form .link { width: fit-content }
.ordinal { color: var(--muted-foreground); font-family: var(--font-heading); font-variant-numeric: lining-nums tabular-nums }
.days .ordinal { min-width: 3.5rem }
.renaming label + small { display: block; color: var(--muted-foreground) }
.form-dialog > h2 { margin-bottom: 1rem }

/* A witness, on whichever screen */
.witness { display: grid; min-width: 0 }
.witness small { color: var(--muted-foreground) }
.order-row { display: flex; flex: 1; flex-wrap: wrap; gap: 0.25rem 1rem; align-items: center }
.order-row .ordinal { min-width: 1.25rem; text-align: end }
.order-row .witness { flex: 1 1 8rem }
.order-row .stay-days { flex: 0 1 18rem; color: var(--muted-foreground) }
.order-row .window { flex: 0 1 17rem; padding-block: 0.25rem }
.window { display: grid; gap: 0.2rem; justify-items: start; font-size: 0.85rem; font-variant-numeric: tabular-nums }
.window p { margin: 0 }
.badges { display: flex; flex-wrap: wrap; gap: 0.2rem 0.3rem }
.standing { display: grid; gap: 0.2rem; justify-items: start }
.standing > small { color: var(--muted-foreground) }
.heard-order .order-row { max-width: none; padding-inline: 2.55rem 0.9rem }
.row-buttons { gap: 0.25rem; display: flex; margin-inline-start: auto }

/* Estimates */
.allowance { display: grid; grid-template-columns: 1fr auto; gap: 0.5rem; align-items: baseline }
.allowance small { color: var(--muted-foreground) }
.allowance small span { white-space: nowrap }
.allowance > :is(strong, small + small) { text-align: end }
.allowance.over > :is(strong, .gauge) { --side: var(--destructive); color: var(--destructive) }
.gauge { grid-column: 1 / -1; height: 0.5rem; overflow: hidden; border-radius: 1rem; background: var(--muted) }
.gauge > div { height: 100%; background: var(--side); transition: width 0.2s }

.sheet { max-width: none; grid-template-columns: minmax(0, 1fr) }
.sheet > footer { position: sticky; bottom: 0; z-index: 2; order: 1; align-items: center; padding-block: 0.75rem; border-top: 1px solid var(--border); background: var(--background) }
.sheet > .form-error { position: sticky; bottom: var(--footer-height, 3.55rem); z-index: 3; max-width: none }
.sheet > footer p { flex: 1 1 16rem; max-width: none; margin: 0; align-self: center; color: var(--muted-foreground) }
.sheet > footer strong { color: var(--foreground) }
.minutes { display: inline-grid; grid-template-columns: 3.75rem auto 3.75rem auto; gap: 0.2rem 0.4rem; align-items: center; color: var(--muted-foreground) }
.minutes input { grid-row: 1; width: 100%; min-width: 0; text-align: end; scroll-margin-bottom: 8rem }
.minutes input ~ input { grid-column: 3 }
.minutes .field-error { grid-area: 2 / 1 / auto / -1; white-space: normal }

/* A witness's own window */
.witness-notice > * { max-width: none; margin-block: 0 }
.witness-notice .stats { grid-template-columns: repeat(auto-fit, minmax(15rem, 1fr)) }

/* The timetable. Its chart is styled in src/chart.css */
.record-time { height: auto; padding-block: 0.4rem; max-width: 100%; white-space: normal }
.to-do { --gap: 0; padding-block: 1rem 0.25rem }
.flags { padding-block: 0.25rem; border-inline-start: 3px solid var(--destructive) }
.flags > li > div { display: grid; flex: 1 1 22rem; gap: 0.25rem }
.flags > li { flex-wrap: wrap }
.flags > li > * { align-self: center }
.flags .remedy { flex: 0 1 18rem; font-size: 0.85rem }
.flags .reason { color: var(--muted-foreground) }

/* Availability */
.stays { --gap: 0.25rem }
.list > .stay { display: grid; grid-template-columns: 17rem minmax(0, 1fr) auto; gap: 0.75rem 1.5rem }
.stay > div { display: grid; gap: 0.4rem; justify-items: start }
.day-strip { display: flex; flex-wrap: wrap; gap: 3px }
.day-strip > span { width: 3.6rem; padding-block: 0.35rem; border-radius: 4px; font-size: 0.8rem; text-align: center }
.mark-needed { background: var(--side, var(--primary-text)); color: var(--background); font-weight: 600 }
.mark-clash { background: var(--destructive); color: var(--background); font-weight: 600; text-decoration: line-through }
.mark-spare { background: color-mix(in srgb, var(--side, var(--primary-text)) 18%, transparent) }
.mark-off { outline: 1px dashed var(--input); outline-offset: -1px; color: var(--muted-foreground) }
.mark-unknown { background: var(--muted); color: var(--muted-foreground) }
.day-choices { display: grid; grid-template-columns: repeat(auto-fill, minmax(8.5rem, 1fr)); gap: 0.5rem }

.key { display: flex; flex-wrap: wrap; gap: 0.25rem 1rem; max-width: none; color: var(--muted-foreground); font-size: 0.8rem }
.key span { display: flex; gap: 0.4rem; align-items: center }
.key i { width: 1.1rem; height: 0.75rem; border-radius: 3px }

/* The list of hearings */
.cards { display: grid; gap: 1rem; grid-template-columns: repeat(auto-fill, minmax(min(21rem, 100%), 1fr)); padding: 0; list-style: none }
.cards > li { position: relative; --gap: 0.5rem }
.cards > li:hover { border-color: var(--primary) }
.cards h2 a { color: inherit; text-decoration: none }
.cards h2 a::after { content: ""; position: absolute; inset: 0 }

/* Signing in */
.welcome { display: flex; flex-wrap: wrap; gap: 2rem 5rem; place-content: center; align-items: center; min-height: 100dvh; padding: 1.5rem }
.welcome > :first-child { max-width: 28rem; font-size: 1.1rem }
.welcome .sign-in { margin: 0 }
.welcome h1 { font-size: 2.6rem; line-height: 1.1 }
.welcome svg { width: 3rem; height: 3rem; color: var(--primary-text) }

@media screen and (max-width: 48rem) {
  .sections { flex-wrap: wrap; gap: 0 1.25rem }
  .sheet { --footer-height: 7.25rem }
  .list > .stay { grid-template-columns: minmax(0, 1fr) }
  .order-row :is(.stay-days, .window) { flex-basis: 100% }
  .heard-order .order-row { padding-inline: 0 }
}

@media screen {
  .print-only { display: none }
}

@media print {
  .screen-only { display: none }

  /* A table can't scroll on paper. Only typed text may break within a word, so every other column is
     at least as wide as its longest word. The witness's column has the same share whatever is typed,
     and a time's has room for its date on one line. */
  .data-table { overflow-wrap: normal }
  .data-table .witness { overflow-wrap: anywhere }
  .data-table th { width: auto }
  .data-table th:first-child { width: 30% }
  .data-table td:has(> .earliest, > .latest, > .released) { width: 6.6em }
  .data-table .badge { white-space: normal }
  .sheet > :is(footer, .form-error) { position: static }

  /* A browser leaves backgrounds out by default, and the palest wouldn't show on paper anyway. */
  .day-strip, .key, .chart, .gauge { -webkit-print-color-adjust: exact; print-color-adjust: exact }
  .mark-unknown { outline: 1px solid var(--input); outline-offset: -1px }
}

.sign-in { width: 100%; max-width: 24rem; margin-inline: auto }
.signed-out { visibility: hidden }
.sign-in-again { width: 26rem; border: 0; background: none; box-shadow: none }
.sign-in-again[open] { display: grid; gap: 1rem }
.sign-in-again > .row { order: -1 }
.sign-in-again::backdrop { background: var(--background) }
fieldset[name=code] { display: contents }
