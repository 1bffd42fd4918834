.wheel { display: block; width: 100%; max-width: 24rem; margin-inline: auto; user-select: none; }
text { text-anchor: middle; }

@media (prefers-reduced-motion: no-preference) {
  .bead, .bead g, .needle { transition: rotate 0.6s; }
}

.lane { fill: none; stroke: var(--line); }
.step line { stroke: var(--line); }
.step circle { fill: var(--ivory); }
.unreached circle { fill: none; stroke: var(--dim); stroke-width: 0.6; }

.pure text { fill: var(--gold); font-size: 11px; }
.notch { stroke: var(--gold); stroke-width: 2; }
.needle { stroke: white; stroke-width: 3; stroke-linecap: round; }

.bead circle { stroke: var(--panel); transition: fill 0.5s; }
.bead text { fill: var(--ink); font-size: 11px; font-weight: 700; }

.hub { fill: var(--night); stroke: var(--line); }
.size { fill: var(--ivory); font-size: 15px; font-weight: 600; }
.unit { fill: var(--dim); font-size: 11px; }
