.tanker { margin: 0 auto; width: 100%; max-width: 32rem }
.truck { position: relative; container-type: inline-size; direction: ltr }
svg { display: block; width: 100%; height: auto }

/* This lies over the drawing, between the hatch and the chassis. */
.tank {
  position: absolute; inset: 8% 22% 27% 1%;
  display: flex; overflow: hidden;
  border: 0.8cqw solid var(--metal); border-radius: 9cqw;
  background: repeating-linear-gradient(-45deg, var(--card) 0 6px, var(--muted) 6px 12px);
}

.band {
  flex: none; display: grid; place-content: center; overflow: hidden;
  font-size: max(0.75rem, 3.4cqw); font-weight: 650; white-space: nowrap;
  color: white; background: var(--blue); box-shadow: inset -2px 0 var(--card);
}
.band:last-child { box-shadow: none }
.band.highlighted { color: #2b1d00; background: var(--yellow) }
.band.warning { color: white; background: #b4451f }

.metal { fill: var(--metal) }
.cab { fill: var(--blue) }
.stripe { fill: var(--yellow) }
.window { fill: #dcebf7 }
.tire { fill: #2a2f36; stroke: var(--card); stroke-width: 3 }

figcaption { margin-top: 0.4rem; text-align: center; font-size: 0.9rem; color: var(--muted-foreground) }
figcaption strong { color: var(--foreground) }
