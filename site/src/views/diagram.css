.diagram { list-style: none; margin: 0; padding: 0; }
li { margin: 0; }
.station, .loads { display: grid; grid-template-columns: 5.9rem 1fr 2.5rem; align-items: center; column-gap: 0.4rem; }
.station { height: 1.9rem; }
.station > .icon { justify-self: end; }
.name { font-weight: 600; font-size: 0.82rem; text-align: left; white-space: nowrap; padding: 0; }

/* A platform's ways are sliders that lie on top of each other, and only their thumbs take the pointer. */
.strip { position: relative; height: 18px; border: 1px solid var(--line); border-radius: 4px; background: #182036; container-type: inline-size; }
input { appearance: none; position: absolute; inset: 0; width: 100%; height: 100%; min-height: 0; margin: 0; padding: 0; background: none; pointer-events: none; }
input { --thumb: repeating-linear-gradient(90deg, var(--way) 0 3px, #57492a 3px 4px); --corner: 2px; }
input.passage { --thumb: radial-gradient(circle, var(--way) 2.5px, var(--map-shadow) 3px 5.5px, var(--way) 6px); --corner: 50%; }
input::-webkit-slider-runnable-track { height: auto; background: none; }
input::-webkit-slider-thumb { appearance: none; width: 10cqw; height: 20px; margin: 0; border: 0; border-radius: var(--corner); background: var(--thumb); box-shadow: 0 0 0 1.5px var(--map-shadow); pointer-events: auto; cursor: grab; }
input::-moz-range-thumb { width: 10cqw; height: 20px; border: 0; border-radius: var(--corner); background: var(--thumb); box-shadow: 0 0 0 1.5px var(--map-shadow); pointer-events: auto; cursor: grab; }

.loads { height: 1.2rem; font-size: 0.72rem; font-variant-numeric: tabular-nums; color: var(--muted-foreground); }
.heading { display: flex; justify-content: end; }
.stand { text-align: right; white-space: nowrap; }
.cars { display: grid; grid-template-columns: repeat(5, 1fr); gap: 3px; }

.car {
  line-height: 1rem;
  text-align: center;
  font-weight: 600;
  color: #fff;
  text-shadow: 0 0 3px #000;
  border-radius: 3px;
  background: color-mix(in srgb, var(--load) calc(14% + var(--share) * 86%), var(--map-ground));
}
