/* The dyes, and the lines that are cut in the blocks. */
.indigo { fill: var(--indigo) }
.ochre { fill: var(--ochre) }
.rust { fill: var(--rust) }
.cream { fill: var(--cream) }
.straw { fill: #f1cd8c }
.tan { fill: #cd8743 }
.umber { fill: #a2602f }
.misprint { translate: 3px 2px }

.cloth svg { stroke-linecap: round; stroke-linejoin: round }
.line { fill: none; stroke: var(--indigo); stroke-width: 3 }
.fine { stroke-width: 1.8 }

/* The cloth. */
.fan-ribs { fill: none; stroke: var(--rust); stroke-width: 15; stroke-dasharray: 4 6.2; stroke-linecap: butt }
.rope { fill: none; stroke: var(--indigo); stroke-width: 9; stroke-dasharray: 0 18 }
.pen { fill: var(--indigo); stroke: var(--cream); stroke-width: 6 }
.grass { fill: none; stroke: var(--ochre); stroke-width: 3.5 }
.repeat { opacity: 0.62 }
.motif { fill: #6982d4 }
.motif .limbs { fill: none; stroke: #6982d4; stroke-width: 5 }
.woolly .coat { fill: #c3cbe6 }

.crackle {
  fill: none;
  pointer-events: none;
  background:
    repeating-linear-gradient(0deg, #171f5210 0 1px, transparent 1px 3px),
    repeating-linear-gradient(90deg, #f7ecd00d 0 1px, transparent 1px 3px);
}

.crackle .deep { stroke: var(--indigo); stroke-width: 1.1; stroke-opacity: 0.48 }
.crackle .hairline { stroke: var(--indigo); stroke-width: 0.6; stroke-opacity: 0.5 }
.crackle .pale { stroke: #aab8ea; stroke-width: 0.7; stroke-opacity: 0.28 }
.crackle .specks { stroke: var(--cream); stroke-width: 1.8; stroke-opacity: 0.3 }

/* The places. */
.place { cursor: pointer; outline: none }
.surround { fill: var(--indigo) }
.place:focus-visible .surround { stroke: var(--cream); stroke-width: 6 }
.groove { fill: none; stroke: var(--rust); stroke-width: 5; stroke-opacity: 0.3 }
.flower { animation: turn 50s linear infinite; transition: scale 0.25s }
.soloist:not(:focus-visible) .flower { scale: 1.2 }
.ripple { fill: none; stroke: var(--ochre); stroke-width: 4; stroke-dasharray: 14 9.04; pointer-events: none; animation: ripple 2.6s linear infinite }

.tag { cursor: pointer }
.tag rect { fill: var(--indigo); stroke: var(--cream); stroke-width: 1.5 }
.tag text { font-weight: 700; text-anchor: middle; dominant-baseline: central }
.key-cap { fill: var(--ochre) }
.key { fill: var(--indigo); font-size: 29px; text-transform: uppercase }
.key.uninked { fill: none }
.note { fill: var(--cream); font-size: 32px; font-style: italic }
.note tspan { fill: var(--ochre); font-size: 20px }

/* The tags grow as the picture shrinks, at a half and at a third of its size. */
@container (width < 880px) or (height < 460px) { .green-wide .tag { scale: 1.4 } }
@container (width < 440px) or (height < 700px) { .green-tall .tag { scale: 1.4 } }
@container (width < 560px) or (height < 295px) { .green-wide .tag { scale: 1.8 } }
@container (width < 280px) or (height < 450px) { .green-tall .tag { scale: 1.8 } }

/* Only a phone has these greens, which leave room for tags of this size. */
.green-squat .tag, .green-round .tag { scale: 1.6 }

@media (hover: hover) {
  .place:hover .surround { fill: var(--woad) }
}

/* The people. */
.figures { pointer-events: none }
.sleeve-edge { fill: none; stroke: var(--indigo); stroke-width: 16 }
.sleeve { fill: none; stroke: var(--cream); stroke-width: 10.5 }
.trim { fill: none; stroke: var(--woad); stroke-width: 4.5; stroke-linecap: butt }
.stitches { stroke: var(--rust); stroke-width: 6; stroke-dasharray: 10 7; stroke-linecap: butt }
.peak { fill: var(--indigo) }
.umpire .peak { fill: var(--ochre) }
.bat { transition: rotate 0.14s ease-out }
.nod { transition: rotate 0.2s }
.asleep .nod { rotate: 19deg; transition-duration: 3s }
.call text { fill: var(--indigo); font-size: 23px; font-weight: 700; text-anchor: middle; dominant-baseline: central }
.ball { fill: #c2361a; stroke: var(--cream); stroke-width: 2.5 }
.leaf { fill: var(--cream); stroke: var(--woad); stroke-width: 4 }

/* The scorebook. A take's marks are wet until it's finished. */
.stave { stroke: #6982d4; stroke-width: 1 }
.second { stroke: #6982d4; stroke-width: 1; stroke-dasharray: 2 3 }
.marks { fill: var(--ochre); stroke: var(--indigo); stroke-width: 1 }
.score .misprint { translate: 1.5px 1px }
.wet.marks { fill: var(--indigo); stroke: var(--cream); stroke-width: 2 }

/* The sheep. */
.tuft .line { stroke-width: 1.8 }
.tuft .fine { stroke: var(--rust) }
.horn { fill: none; stroke: var(--rust); stroke-width: 6 }
.curls { fill: none; stroke: var(--ochre); stroke-width: 3.5 }
.black-wool { fill: var(--indigo); stroke: var(--cream); stroke-width: 2.5 }
.features { fill: none; stroke: var(--cream); stroke-width: 2.4 }
.mouth { fill: var(--rust); stroke: var(--ochre); stroke-width: 3 }
.head { transition: scale 0.2s, translate 0.4s }
.sheep:not(.sings-silent) .head { animation: sway 2.6s ease-in-out infinite alternate }
.sings-solo .head { scale: 1.35; translate: 0 -12px }
.sings-lullaby .body { translate: 0 22px; transition: translate 0.7s }
.sings-lullaby .head { translate: 0 12px }

/* The dog. */
.dog { animation: dash 1.1s linear both }
.dog-wide { --run: 1200px }
.dog-squat { --run: 900px }
.dog-round { --run: 830px }
.dog-tall { --run: 700px }

@keyframes dash {
  from { translate: calc(-1 * var(--run)); opacity: 0 }
  10%, 90% { opacity: 1 }
  to { translate: var(--run); opacity: 0 }
}

@keyframes turn { to { rotate: 1turn } }
@keyframes ripple { from { scale: 1.1 } to { scale: 1.65; opacity: 0 } }
@keyframes sway { from { rotate: -11deg } to { rotate: 7deg } }

@media (prefers-reduced-motion: reduce) {
  .cloth * { animation: none !important }
}
