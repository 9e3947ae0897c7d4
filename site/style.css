@import "stet/look";

@palette { color: #8c1d40; gray: warm }

:root {
  --font-heading: "Iowan Old Style", "Palatino Linotype", Palatino, Georgia, "Liberation Serif", serif;
  --curtain: #2b0e18;
  --limelight: #f2c66d;
  --flashback: light-dark(#5b4bb7, #b0a4f5);
}

h1 { font-size: 2rem }
h2 { font-family: var(--font-heading); font-size: 1.3rem }
main, dialog { overflow-wrap: anywhere }
:is(ul, ol):empty { display: none }

/* The frame */
.curtain { background: var(--curtain); color: var(--foreground) }
.curtain nav a:is(:hover, [aria-current]) { background: #ffffff17 }
.curtain nav [aria-current] svg { color: var(--limelight) }
.brand { font-family: var(--font-heading); font-size: 1.15rem }
.brand svg { color: var(--limelight) }
.account-links a { display: flex; align-items: center; gap: .5rem; min-width: 0; color: inherit; text-decoration: none }
.account-links a > .wide-only { overflow: hidden; text-overflow: ellipsis; white-space: nowrap }
.all-plays { display: flex; align-items: center; gap: .3rem; padding-inline: .5rem; color: var(--muted-foreground); font-size: .85rem; text-decoration: none }
.play-title { padding: 0 .5rem .5rem; overflow-wrap: anywhere }
.play-title h2 { color: var(--limelight); font-size: 1.5rem; font-style: italic; line-height: 1.15 }
main.full { max-width: none }

/* Scenes */
.scene-link { display: inline-flex; align-items: center; gap: .6rem; color: inherit; font-weight: 600; text-decoration: none }
.scene-link:hover { color: var(--primary-text) }
.scene-number {
  display: inline-grid; flex: none; place-content: center; min-width: 1.75rem; height: 1.75rem;
  border-radius: 1rem; background: var(--secondary); font-size: .85rem; font-weight: 600;
}
.scene-number.flashback { background: color-mix(in srgb, var(--flashback) 16%, var(--card)); color: var(--flashback) }

/* Signing in */
.sign-in { width: 100%; max-width: 24rem; margin-inline: auto }
.signed-out { visibility: hidden }
.sign-in-again { width: 26rem; border: 0; background: none; box-shadow: none }
.sign-in-again[open] { display: grid; gap: 1rem }
.sign-in-again > .row { order: -1 }
.sign-in-again::backdrop { background: var(--background) }
fieldset[name=code] { display: contents }

/* The look cuts a row's lines short, and no other screen has the rest of them. */
.list > li > div, .list > li > div > * { white-space: normal; overflow-wrap: anywhere }
.list > li:has(> .avatar) { align-items: center; gap: .75rem }

/* Forms */
.form-dialog { width: 34rem }
.form-dialog > h2 { margin-bottom: 1rem }
