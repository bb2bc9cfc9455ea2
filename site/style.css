@import "stet/look";

/* The build works out the page's colors from this one, the red clay of a running track. */
@palette { color: #c2410c; gray: warm }

:root { --radius: 0.75rem }
h1 { letter-spacing: -0.02em }

/* The rings are the lanes of a running track, which fade out behind the text. */
.track {
  color: #fff;
  background:
    linear-gradient(90deg, #7c2d12 15%, transparent 85%),
    repeating-radial-gradient(circle at 110% 115%, transparent 0 4.4rem, #ffffff2b 4.4rem 4.55rem),
    linear-gradient(160deg, #7c2d12, #b93d0b);
  print-color-adjust: exact;
}

.short-form { max-width: 28rem }
.cards { display: grid; grid-template-columns: repeat(auto-fill, minmax(min(100%, 19rem), 1fr)); gap: 1rem }
.card > header { display: flex; align-items: start; justify-content: space-between; gap: 0.75rem; margin: 0 }
.card :is(hgroup, footer, .list) { margin: 0 }
.spaced { display: grid; grid-template-columns: minmax(0, 1fr); gap: 1.5rem }
[role=tablist] { flex-wrap: wrap; row-gap: 0 }
.alert { max-width: none }
.join-date { margin-inline-start: -0.6rem; font: inherit }
.join-date svg { color: var(--muted-foreground) }
.join-date-form { --gap: 0.5rem; white-space: normal }
.join-date-form input { flex: none; width: 10rem }
.message { white-space: pre-line; overflow-wrap: anywhere }
.field-pair { display: grid; grid-template-columns: repeat(auto-fit, minmax(8rem, 1fr)); gap: 1rem }
dialog.form-dialog { width: 32rem }

.sign-in { width: min(100%, 100vw - 2rem, 24rem); margin-inline: auto }
.signed-out { visibility: hidden }
.sign-in-again { width: 26rem; border: 0; background: none; box-shadow: none }
.sign-in-again[open] { display: grid; gap: 1rem }
.sign-in-again > .row { order: -1 }
.sign-in-again::backdrop { background: var(--background) }
fieldset[name=code] { display: contents }

@media print { .screen-only, [role=tablist] { display: none } }
