@import "stet/look";

/* Safety orange on concrete, like a park's bars. The build works out the other colors from it. */
@palette { color: #e04a12; gray: warm }

:root {
  --radius: 8px;
  --font-heading: "Avenir Next Condensed", "Roboto Condensed", "Arial Narrow", "Liberation Sans Narrow", var(--font-sans);
  --asphalt: #1c1917;
  --chalk: #faf7f2;
  --chalk-dust: #b8b0a7;
  --flare: #ff7a3d;
}

h1, h2, .wordmark { font-family: var(--font-heading); font-weight: 800; text-transform: uppercase }
h1 { font-size: 2.25rem; line-height: 1.1; letter-spacing: 0; overflow-wrap: anywhere }
h2 { font-size: 1.25rem; letter-spacing: .02em }

.wordmark { display: flex; align-items: center; gap: .4rem; font-size: 1.2rem; font-style: italic }
.logo { width: 1.6em; height: 1.6em }
.account-link { --gap: .5rem; flex-wrap: nowrap; color: inherit; text-decoration: none }
.short-form { max-width: 28rem }
.two-sides { display: grid; grid-template-columns: repeat(auto-fit, minmax(min(100%, 18rem), 1fr)); gap: 1rem }
.field-pair { display: grid; grid-template-columns: repeat(auto-fit, minmax(12rem, 1fr)); gap: 1rem }
dialog:has(.field-pair) { width: 34rem }
input[role=combobox] { width: 100% }

/* A crew's shield takes its size from the text around it. */
.crest {
  display: inline-grid; place-items: center; flex: none;
  width: 2.3em; height: 2.5em; padding-bottom: .3em;
  font-size: .72em; font-weight: 800; line-height: 1; text-transform: uppercase; color: white;
  clip-path: polygon(0 0, 100% 0, 100% 72%, 50% 100%, 0 72%);
  print-color-adjust: exact;
}
.crest::before { content: attr(data-initials) / "" }
.crew-link { display: inline-flex; vertical-align: middle; align-items: center; gap: .5em; font-weight: 600; color: inherit; text-decoration: none }
.crew-link:hover { text-decoration: underline }
@media (max-width: 44rem) { .crew-link { overflow-wrap: anywhere } }

/* A table that stays a table on a phone. Its own sheet says which columns it then leaves out. */
@media (max-width: 44rem) {
  .tight :is(th, td) { padding-inline: .3rem; min-width: 0 }
  .tight td.wrap { width: 100% }
}

/* Signing in */
.welcome { display: grid; grid-template-columns: 1.2fr 1fr; align-items: center; min-height: 100dvh; padding: 0 }
.pitch {
  display: grid; align-content: center; gap: .5rem; align-self: stretch;
  padding: clamp(1.5rem, 6vw, 5rem); background: var(--asphalt); color: var(--chalk);
}
.pitch h1 { font-size: clamp(2rem, 4.5vw, 3.75rem); line-height: 1.02 }
.pitch em { display: block; color: var(--flare) }
.pitch h1 + p { max-width: 32rem; font-size: 1.1rem; color: var(--chalk-dust) }
.sign-in { width: min(100% - 2rem, 24rem); margin: 1.5rem auto }
.signed-out { visibility: hidden }
.sign-in-again { width: 26rem; border: 0; background: none; box-shadow: none }
.sign-in-again[open] { display: grid; gap: 1rem }
.sign-in-again > .row { order: -1 }
.sign-in-again::backdrop { background: var(--background) }
fieldset[name=code] { display: contents }

@media (max-width: 48rem) {
  .welcome { grid-template-columns: 1fr; align-content: start }
}

.crew-heading { display: flex; align-items: center; gap: 1rem }
.crew-heading > .crest { font-size: 1.5rem }
.crew-heading h1 { font-size: min(2.25rem, 9vw) }
.name-link { font-weight: 600; color: inherit; text-decoration: none }
.name-link:hover { text-decoration: underline }
