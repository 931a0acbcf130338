.shed { flex: none; width: clamp(2rem, 5vw, 2.75rem); padding: 0; background: none; cursor: pointer }
svg { display: block; width: 100%; height: auto; stroke-linecap: round; stroke-linejoin: round }
.planks { transition: fill 0.5s }
