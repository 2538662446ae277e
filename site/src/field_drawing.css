/* The field keeps its own colors in dark mode. Sizes in cqw follow its width. */
.field { position: relative; container-type: inline-size; border-radius: calc(var(--radius) * 1.6); background: repeating-linear-gradient(#2c6e49 0 8%, #2f754e 8% 16%) }
.field svg { display: block; width: 100%; height: auto }
.field ul, .legend { margin: 0; padding: 0; list-style: none }

.sand { fill: #dcc196; stroke: #fff; stroke-width: 2.5; stroke-linejoin: round }
.chalk { fill: none; stroke: #fff; stroke-width: 2 }
.home-run { stroke-dasharray: 5 6; opacity: .6 }
.arrow { fill: #b3340c }
.arrow path { stroke: #b3340c; stroke-width: 4; stroke-dasharray: 8 5 }

.spot { position: absolute; display: grid; justify-items: center; gap: .9cqw; width: 25cqw; margin: 0; translate: -50% -4.4cqw }
.disc { display: grid; place-items: center; width: 8.8cqw; aspect-ratio: 1; border: 2px solid #fff; border-radius: 50%; background: #17458f; color: #fff; font-size: 3.2cqw; font-weight: 700; line-height: 1 }
.tag { display: -webkit-box; max-width: 100%; overflow: hidden; padding: .15em .5em; border-radius: .5em; background: #fff; color: #14213a; font-size: max(2.7cqw, .68rem); font-weight: 600; line-height: 1.25; text-align: center; text-decoration: none; overflow-wrap: anywhere; -webkit-box-orient: vertical; -webkit-line-clamp: 2 }
a.tag:hover { text-decoration: underline }

.movable .disc { border-color: var(--ball); box-shadow: 0 0 0 2px var(--ball) }
.moved .disc { background: #b3340c }
.new .disc, .new .tag { border-color: #14213a; background: var(--ball); color: #14213a }
.vacant .disc { border: 2px dashed #5c4420; background: #f3e6cd; color: #5c4420 }
.vacant .tag { background: #f3e6cd; color: #5c4420; font-weight: 400 }

.pin { display: grid; place-items: center; width: 1.25rem; aspect-ratio: 1; border: 1px solid #14213a; border-radius: 50%; background: #fff; color: #14213a; font-size: .75rem }
.spot .pin { position: absolute; top: -1.4cqw; left: calc(50% + 2.2cqw); width: 5.6cqw; font-size: 3.4cqw }

.legend { display: flex; flex-wrap: wrap; gap: .3rem 1.1rem; color: var(--muted-foreground); font-size: .85em }
.legend li { display: flex; align-items: center; gap: .45rem; margin: 0 }
.legend .disc { width: .95rem; border-width: 1px }

@media (prefers-reduced-motion: no-preference) {
  .arrow path { animation: run .6s linear 4 }
  @keyframes run { to { stroke-dashoffset: -13 } }
}
