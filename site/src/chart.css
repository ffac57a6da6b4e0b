.chart { display: grid; margin: 0 }
.chart-row { display: grid; grid-template-columns: 15rem minmax(0, 1fr) 16.5rem; column-gap: 1rem; align-items: center; border-bottom: 1px solid var(--border); break-inside: avoid }
.chart-row > :global(:not(.track)) { padding-block: 0.5rem }
figcaption { margin-top: 0.75rem }

.track { position: relative; grid-column: 2; align-self: stretch; min-height: 2rem }
.track > div { position: absolute; inset-block: 0 }
.day, .day-name { border-left: 1px solid var(--border) }
.track:has(.day) { border-right: 1px solid var(--border) }
.day-name { container-type: inline-size; align-content: center; text-align: center; white-space: nowrap; color: var(--muted-foreground); font-size: 0.75rem; font-weight: 500; line-height: 1rem }

/* A day's name gets shorter as its column gets narrower. */
@container (width < 4.5rem) { .weekday { display: block } }
@container (width < 2.75rem) { .month { display: none } }
@container (width < 1.7rem) { .weekday { display: none } }
@container (width < 0.85rem) { .date { display: none } }

.track > :is(.heard, .called, .questioned, .clash) { min-width: 4px; height: 1.1rem; margin-block: auto; border-radius: 3px }
.track > .clash { height: 0.25rem; translate: 0 0.85rem }
.key i.clash { height: 0.25rem }
.heard { background: var(--background); box-shadow: inset 0 0 0 2px var(--side, var(--primary-text)) }
.called { background: var(--side, var(--primary-text)) }
.questioned { background: color-mix(in srgb, var(--side, var(--primary-text)) 32%, var(--background)) }
.clash { background: var(--destructive) }
.absent { background: repeating-linear-gradient(135deg, var(--border) 0 1.5px, transparent 1.5px 6px) }
.overrun { background: color-mix(in srgb, var(--destructive) 14%, transparent) }

@media screen and (max-width: 60rem) {
  .chart-row { grid-template-columns: minmax(0, 1fr) }
  .track { grid-column: 1 }
  .chart-row > :global(.window) { display: flex; flex-wrap: wrap; justify-content: space-between; align-items: center }
  .chart-head { position: sticky; top: var(--look-bars); z-index: 1; background: var(--background) }
}

@media print {
  .chart-row { grid-template-columns: 11rem minmax(0, 1fr) 14rem }
}
