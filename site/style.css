@import "stet/look";

@palette { color: #1f3a5f; gray: warm }

:root {
  --font-heading: "Iowan Old Style", "Palatino Linotype", Palatino, Charter, Georgia, serif;
  --radius: 6px;
}

h1 { font-size: 2rem; font-weight: 600; overflow-wrap: anywhere }
h2 { font-size: 1.25rem; font-weight: 600 }

/* The frame */
.brand { font-family: var(--font-heading); font-size: 1.1rem }
.account { height: auto; padding-block: 0.25rem; text-align: start; line-height: 1.2 }
.account small { display: block; color: var(--muted-foreground); font-weight: 400 }

/* Signing in */
.welcome { display: grid; grid-template-columns: 1fr 1fr; align-items: center; min-height: 100dvh }
.welcome > section {
  display: grid; gap: 1.25rem; align-content: center; align-self: stretch;
  padding: clamp(1.5rem, 6vw, 6rem); background: #16293f; color: #f6f1e7;
}
.welcome > section > svg { width: 3rem; height: 3rem; color: #d9b26a }
.welcome h1 { font-size: clamp(2rem, 4.2vw, 3.5rem); line-height: 1.1; max-width: 12ch }
.welcome h1 em { color: #d9b26a; font-weight: 400 }
.welcome > section p { max-width: 32ch; font-size: 1.15rem }
.sign-in { width: min(100% - 2rem, 24rem); margin: 1.5rem auto }
.signed-out { visibility: hidden }
.sign-in-again { width: 28rem; border: 0; background: none; box-shadow: none }
.sign-in-again[open] { display: grid }
.sign-in-again > .row { order: -1 }
.sign-in-again::backdrop { background: var(--background) }
.password { max-width: 26rem }

@media (max-width: 48rem) {
  h1 { font-size: 1.6rem }
  .welcome { grid-template-columns: 1fr; align-content: start }
}
