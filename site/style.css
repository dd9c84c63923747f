@import "stet/look";

/* The blue of the tower's glass, with sandy grays. */
@palette { color: #14659b; gray: warm }

a.account { text-decoration: none }
.narrow-form { max-width: 28rem }
.wide-form { max-width: 60rem }

/* Short fields that share a line. */
.fields { display: grid; grid-template-columns: repeat(auto-fit, minmax(5.5rem, 1fr)); gap: .75rem }

/* Checkboxes or radio buttons that look like a row of keys. */
.toggles { display: flex; flex-flow: row wrap; gap: .375rem; padding: 0; border: 0 }
.toggles label {
  display: block;
  position: relative;
  padding: .4rem .7rem;
  border: 1px solid var(--input);
  border-radius: var(--radius);
  cursor: pointer;
}
.toggles input { position: absolute; inset: 0; width: 100%; height: 100%; margin: 0; opacity: 0; cursor: pointer }
.toggles label:has(:checked) { border-color: var(--primary); background: var(--primary); color: var(--primary-foreground) }
.toggles label:has(:focus-visible) { outline: 2px solid var(--ring); outline-offset: 2px }
.toggles .field-error { flex-basis: 100% }

.sign-in { width: 100%; max-width: 24rem; margin-inline: auto }
.signed-out { visibility: hidden }
.sign-in-again { width: 26rem; border: 0; background: none; box-shadow: none }
.sign-in-again[open] { display: grid; gap: 1rem }
.sign-in-again > .row { order: -1 }
.sign-in-again::backdrop { background: var(--background) }
fieldset[name=code] { display: contents }
