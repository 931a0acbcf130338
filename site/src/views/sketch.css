.paper {
  --rule: light-dark(#dbe6ee, #33383a);
  --pencil: light-dark(#4a5160, #c3c7cf);
  --move: 0.3s ease;
  --post: min(16px, var(--board-height) / 23);

  flex: none;
  height: var(--board-height);
  padding: 1.1rem;
  border-radius: 8px;
  background:
    linear-gradient(var(--rule) 1px, transparent 1px) center / 16px 16px,
    linear-gradient(90deg, var(--rule) 1px, transparent 1px) center / 16px 16px;
}

.sketch { position: relative; container-type: size; height: 100%; outline: none; user-select: none; touch-action: manipulation }

.rough {
  position: absolute;
  display: grid;
  place-content: center;
  place-items: baseline center;
  container-type: size;
  gap: 0;
  min-height: 0;
  padding: 0;
  border-radius: 0;
  outline-offset: -7px;
  cursor: pointer;
  background: color-mix(in srgb, var(--crop) 30%, transparent);
  box-shadow: 0 0 0 1px var(--pencil), inset 0 0 0 1px var(--pencil);
  line-height: 1.15;
  transition: left var(--move), top var(--move), width var(--move), height var(--move);
}

/* --clear is the size at which a label fits between the posts on either side, with a little to
   spare for a gold one. It has a floor, to be readable in a crowded sketch. No name is much wider
   than four letters. */
.rough > * { --clear: max(0.6rem, (100cqw - var(--post) * 1.2) / (var(--ems) + var(--badge-ems, 0))) }
.rough span { --ems: calc(min(var(--letters), 4) * 0.6); font: italic min(1.1rem, 150cqw / var(--letters), 48cqh, var(--clear)) / 1.1 var(--font-heading) }
.rough b { --ems: calc(var(--digits) * 0.6); font-size: min(0.95rem, 140cqw / var(--digits), 38cqh, var(--clear)); font-weight: 600 }

/* A long plot can have posts above and below its label too. If it's low, the label takes one line. */
@container (height < 3.75rem) and (aspect-ratio > 5 / 4) {
  .rough.long > * {
    --ems: calc((var(--letters) + var(--digits)) * 0.6);

    grid-row: 1;
    margin-inline: 0.12em;
    font-size: min(0.95rem, 95cqw / var(--ems), 60cqh, var(--clear), max(0.6rem, (100cqh - var(--post)) / 1.25));
  }
}

.rough[aria-pressed="true"] {
  background-color: color-mix(in srgb, var(--crop) 55%, transparent);
  box-shadow: 0 0 0 1px var(--pencil), inset 0 0 0 1px var(--pencil), inset 0 0 0 5px var(--chosen);
}

.rough.offender {
  background-image: repeating-linear-gradient(135deg, #d0342c2e 0 3px, transparent 3px 9px);
  color: var(--red-ink);
}

.rough.named { isolation: isolate }
.rough.named span { --badge-ems: 0.3; padding-inline: 0.15em; border-radius: 0.3em; background: var(--named); color: var(--paper) }
.rough.named::after { content: ""; position: absolute; inset: clamp(1px, 4cqmin, 5px); z-index: -1; border: clamp(2px, 4cqmin, 3px) solid var(--named); border-radius: 6px }

/* The button is larger than the post that's drawn in it, to be easy to hit. In a crowded sketch
   it shrinks, so that the plots can still be picked. */
.post {
  --size: clamp(14px, min(75cqw / var(--columns), 75cqh / var(--rows)), 32px);

  position: absolute;
  z-index: 3;
  display: grid;
  place-items: center;
  width: var(--size);
  height: var(--size);
  min-height: 0;
  padding: 0;
  border-radius: 50%;
  background: none;
  translate: -50% -50%;
  cursor: pointer;
  transition: left var(--move), top var(--move);
}

.post::before {
  content: "";
  width: min(var(--post), var(--size) * 0.65);
  aspect-ratio: 1;
  border: 2.5px solid var(--pencil);
  border-radius: 50%;
  background: var(--paper);
  transition: scale 0.15s;
}

.advised::before { background: var(--gold); scale: 1.35 }

.advised::after {
  content: "";
  position: absolute;
  inset: 0;
  z-index: -1;
  border-radius: 50%;
  background: var(--gold);
  animation: beckon 1.3s ease-out infinite;
  pointer-events: none;
}

@keyframes beckon {
  from { transform: scale(0.6) }
  to { transform: scale(1.8); opacity: 0 }
}

.swing { display: none; position: absolute; z-index: 2; width: 100%; height: 100%; overflow: visible; pointer-events: none }
.before { stroke: var(--red-ink); stroke-width: 5 }
.after { stroke: var(--green-ink); stroke-width: 5; stroke-linecap: round; stroke-dasharray: 5 9 }

.post:focus-visible + .swing { display: block }

@media (hover: hover) {
  .post:hover::before { background: var(--red-ink); scale: 1.25 }
  .post:hover + .swing { display: block }
}
