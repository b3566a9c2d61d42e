.hud {
  /* The smallest window in which this layout stays over the sky. */
  --least-width: 53.75rem;
  --least-height: 32.5rem;
  position: fixed;
  inset: 8px 8px auto;
  display: grid;
  justify-items: center;
  gap: 6px;
  font-size: 1rem;
  pointer-events: none;
  user-select: none;
}

/* In a smaller window, or with larger text, it shrinks so as not to cover a warning. The tangent
   divides one length by another, which not every browser's calc() can do. */
.bar, p {
  zoom: min(1, tan(atan2(100vw, var(--least-width))), tan(atan2(100dvh, var(--least-height))));
}

.bar {
  display: flex;
  flex-wrap: wrap;
  align-items: center;
  justify-content: center;
  gap: 4px 20px;
  padding: 6px 10px 6px 18px;
  box-shadow: 0 2px 10px rgb(20 40 24 / 0.2);
}

dl {
  display: flex;
  flex-wrap: wrap;
  gap: 4px 24px;
  margin: 0;
}

dt {
  color: var(--faint-ink);
  font-size: 0.75rem;
  line-height: 1.2;
}

dd {
  display: flex;
  align-items: center;
  justify-content: space-between;
  margin: 0;
  font-size: 1.1rem;
  font-weight: 700;
  font-variant-numeric: tabular-nums;
  line-height: 1.2;
}

#weeds, #rice, #ducks {
  width: 8.4rem;
}

#ducks {
  white-space: nowrap;
}

#clock {
  width: 3.6rem;
}

/* Together these take no more room than the two gauges that they replace. */
#day, #clean, #standing {
  white-space: nowrap;
}

#standing {
  width: 3rem;
}

.gauge {
  position: relative;
  width: 60%;
  height: 8px;
  border-radius: 4px;
  background: var(--rule);
}

.level {
  position: absolute;
  inset: 0 auto 0 0;
  border-radius: 4px;
  background: #8e4fc4;
}

#rice .level {
  background: #d8382c;
}

#rice .met .level, .met .level {
  background: #4a9a3c;
}

.notch {
  position: absolute;
  top: -3px;
  width: 2px;
  height: 14px;
  background: var(--ink);
}

.buttons {
  display: flex;
  pointer-events: auto;
}

p {
  padding: 2px 14px;
  border-radius: 14px;
  background: rgb(34 48 44 / 0.78);
  color: #fffdf4;
  text-align: center;
}

p.urgent {
  background: #b82a1a;
}

/* In a small window the sky is shallow, and the bar has to be too. */
@media (max-width: 860px), (max-height: 520px) {
  .hud {
    --least-width: 33rem;
    --least-height: 17.5rem;
    inset: 3px 4px auto;
    gap: 2px;
    font-size: 0.75rem;
  }

  .bar {
    gap: 0 8px;
    padding: 2px 4px 2px 12px;
  }

  dl {
    gap: 0 12px;
  }

  dt {
    font-size: 0.68rem;
  }

  dd {
    font-size: 0.8rem;
  }

  #weeds, #rice {
    width: 5.2rem;
  }

  #ducks {
    width: 6.2rem;
  }

  #clock {
    width: 3.2rem;
  }

  #standing {
    width: 2.2rem;
  }

  .gauge {
    width: 50%;
  }

  .buttons button {
    min-height: 32px;
    height: 32px;
  }

  .buttons span {
    display: none;
  }

  p {
    padding-block: 0;
  }
}

/* A tooltip doesn't shrink, and here it would reach the top terraces. */
@media (max-height: 18em) {
  .hud :global([role="tooltip"]) {
    display: none;
  }
}

@media (max-width: 540px) and (min-height: 421px) {
  .hud {
    --least-width: 20rem;
    --least-height: 26.25rem;
  }

  .bar {
    padding: 6px 8px 2px;
  }

  dl {
    column-gap: 8px;
  }

  .buttons span {
    display: inline;
  }
}

/* An upright window has the closer view, which leaves less sky. */
@media (max-width: 540px) and (min-height: 421px) and (max-aspect-ratio: 3 / 4) {
  .hud {
    --least-height: 35rem;
  }
}
