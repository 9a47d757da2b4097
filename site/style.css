@import "stet/look";

/* The build works out the page's colors from this one. `stet doc PAGE-PARTS.look` has the other settings, and the classes. */
@palette { color: #a8482a; gray: warm }

:root {
  --radius: 8px;
  --font-size: 15px;
  --font-heading: "Iowan Old Style", "Palatino Linotype", Palatino, Charter, Georgia, serif;
  --for: light-dark(#3d8560, #62b389);
  --against: light-dark(#c2473c, #e2796d);
  --due: light-dark(#c98a1b, #e0ab4c);
}

.brand { font-family: var(--font-heading); font-size: 1.15rem }
nav .badge { padding-inline: 0.4rem; border-radius: 1rem; background: var(--primary); color: var(--primary-foreground) }
.account-link { display: flex; align-items: center; gap: 0.5rem; color: inherit; text-decoration: none }
.account-link > .wide-only { max-width: 10rem; overflow: hidden; text-overflow: ellipsis; white-space: nowrap }

main { overflow-wrap: anywhere }
.stack > :where(:not(dialog)) { margin-block: 0 }
.list.card { padding-block: 0.4rem }
.list.card > li { align-items: center; gap: 0.6rem }
.list.card small { white-space: normal }  /* A steward goes by the whole address, so it mustn't be cut off. */
.roomy { gap: 2rem }
.count { margin-inline-start: 0.25rem; color: var(--muted-foreground); font: 500 0.9rem var(--font-sans) }

.with-aside { display: grid; grid-template-columns: minmax(0, 1fr); gap: 2rem; align-items: start }
@media screen and (width >= 56rem) { .with-aside { grid-template-columns: minmax(0, 1fr) 23rem } }

.cards { display: grid; grid-template-columns: repeat(auto-fill, minmax(min(var(--card-width, 19rem), 100%), 1fr)); gap: 1rem }
.cards.large { --card-width: 25rem }
.rule-title { font: 600 1.2rem / 1.3 var(--font-heading) }
.rule-title > a { color: inherit; text-decoration: none }
.rule-title > a:hover { text-decoration: underline }
.typed { white-space: pre-line }

.topic { display: inline-flex; align-items: center; gap: 0.4rem; color: var(--topic); font-size: 0.875rem; font-weight: 600 }
.topic-guests { --topic: light-dark(#a03d72, #ee9cc6) }
.topic-noise { --topic: light-dark(#4558b0, #a3b1f5) }
.topic-chores { --topic: light-dark(#17727a, #6fcdd4) }
.topic-other { --topic: light-dark(#7a5c32, #d6b689) }

@media print { .screen-only { display: none !important } }

.sign-in { width: 100%; max-width: 24rem; margin-inline: auto }
.signed-out { visibility: hidden }
.sign-in-again { width: 26rem; border: 0; background: none; box-shadow: none }
.sign-in-again[open] { display: grid; gap: 1rem }
.sign-in-again > .row { order: -1 }
.sign-in-again::backdrop { background: var(--background) }
fieldset[name=code] { display: contents }
