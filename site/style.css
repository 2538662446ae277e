@import "stet/look";

@palette { color: #17458f }

:root { --ball: #ffd83d }

.ball { display: inline-block; flex: none; width: 1.25em; height: 1.25em; border-radius: 50%; background: radial-gradient(circle at 35% 30%, #fff3ad, var(--ball) 45%, #d9a400) }
.sign-in .ball { font-size: 2rem }

.sign-in { width: 100%; max-width: 24rem; margin-inline: auto }
.signed-out { visibility: hidden }
.sign-in-again { width: 26rem; border: 0; background: none; box-shadow: none }
.sign-in-again[open] { display: grid; gap: 1rem }
.sign-in-again > .row { order: -1 }
.sign-in-again::backdrop { background: var(--background) }
