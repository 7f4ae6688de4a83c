.paint-0 { --scarf: #d6402f; --dress: #f4b63f; --hair: #4a2a1a; --blink: 5.3s }
.paint-1 { --scarf: #2f6fc4; --dress: #a9d3ee; --hair: #e0a338; --blink: 6.1s }
.paint-2 { --scarf: #4d9a48; --dress: #d6e27c; --hair: #a5481f; --blink: 7.3s }
.paint-3 { --scarf: #d9528f; --dress: #fac4cf; --hair: #2b2024; --blink: 4.7s }
.paint-4 { --scarf: #ee8a22; --dress: #a63d2a; --hair: #4a2a1a; --blink: 8.3s }
.paint-5 { --scarf: #8453bd; --dress: #d3b8ee; --hair: #e0a338; --blink: 5.9s }
.paint-6 { --scarf: #17a39b; --dress: #f4886b; --hair: #2b2024; --blink: 6.7s }
.paint-7 { --scarf: #e5b117; --dress: #4176bd; --hair: #a5481f; --blink: 7.9s }
.paint-8 { --scarf: #a82c4d; --dress: #7cc6a4; --hair: #d8d2c8; --blink: 4.3s }
.paint-9 { --scarf: #58aee0; --dress: #de4f43; --hair: #4a2a1a; --blink: 8.9s }
.paint-10 { --scarf: #93a32c; --dress: #94508f; --hair: #2b2024; --blink: 7.1s }
.paint-11 { --scarf: #b06a3b; --dress: #f1d7a2; --hair: #2b2024; --blink: 9.7s }

.doll { --line: #2d1b17; --cream: #fff6e0; --gold: #ffd873; stroke-linejoin: round; stroke-linecap: round }

/* The lines round a doll are thin, so that they don't hide the gap that she has to leave. */
.wall, .contour { fill-rule: evenodd; stroke: var(--line); stroke-width: 7 }
.wall, .scarf, .petal { fill: var(--scarf) }
.hollow { fill: color-mix(in srgb, var(--scarf) 24%, #fff) }
.dress { fill: var(--dress) }
.contour, .beads, .braid, .shine, .halo, .pen { fill: none }

.beads { stroke: var(--cream); stroke-width: 22; stroke-dasharray: 0 90 }
.lace { fill: var(--cream); stroke: var(--cream); stroke-width: 56; stroke-dasharray: 0 1 }
.braid { stroke: var(--gold); stroke-width: 24; stroke-linecap: butt }
.shine { stroke: #fff; stroke-width: 40; opacity: 0.4 }
.knot { fill: var(--scarf); stroke: var(--gold); stroke-width: 5 }
.leaf { fill: #4c8b4a }
.pollen { fill: var(--gold) }

.halo { stroke: var(--gold); stroke-width: 20; stroke-dasharray: 0 1 }
.skin { fill: #ffe6cb }
.hair { fill: var(--hair) }
.pen { stroke: var(--line); stroke-width: 5 }
.lips { fill: #c62f35 }
.cheek { fill: #f79a8c; opacity: 0.75 }
.white { fill: #fff; stroke: var(--line); stroke-width: 3.5 }
.pupil { fill: var(--line) }
.glint { fill: #fff }

.portrait { display: block; flex: none; width: var(--portrait); height: var(--portrait) }
.still .eye { animation: none }

@media (prefers-reduced-motion: no-preference) {
  .eye { animation: blink var(--blink) step-end infinite }
}

@keyframes blink {
  97.5% { transform: scaleY(0.12) }
}
