ul { margin: 0; padding: 0; list-style: none; outline: none }
h2 { margin: 0.5rem 0 0; font-size: 1.4rem }
h3 { margin: 0; font-size: 1.3rem; white-space: nowrap }

.nothing { margin: 0; padding: 2rem 1rem; border: 2px dashed var(--edge); border-radius: 14px; text-align: center }

.cards { display: grid; grid-template-columns: repeat(auto-fill, minmax(17rem, 1fr)); gap: 1rem }
.cards:empty { display: none }
.cards li { gap: 0.25rem; margin: 0; padding: 0.9rem }
.cards p { margin: 0; color: var(--muted-foreground) }
.cards footer { display: flex; align-items: center; gap: 0.25rem; margin-top: auto; padding-top: 0.25rem }
.cards footer .icon { margin-inline-start: auto }

.rosettes { display: grid; grid-template-columns: repeat(auto-fit, minmax(9.8rem, 1fr)); gap: 0.75rem; margin-top: 0.75rem }
.rosettes li { display: flex; align-items: center; gap: 0.5rem; margin: 0; --silk: var(--edge); --boss: var(--desk) }
.rosettes .won { --silk: #c8402f; --boss: #f3d27a }
.rosettes svg { flex: none; width: 2.6rem }
.rosettes div { display: grid; line-height: 1.25 }
.rosettes li:not(.won) b { color: var(--muted-foreground) }
.rosettes rect, .ribbon { fill: var(--silk) }
.frill { fill: var(--silk); stroke: var(--silk); stroke-width: 8; stroke-linecap: round; stroke-dasharray: 0 7.33 }
.boss { fill: var(--boss) }
