.bag { display: flex; flex-direction: column; min-width: 0; break-inside: avoid }

.shade-0 { --paper: #a5343f; --tissue: #f3c1bd }
.shade-1 { --paper: #2c6a5c; --tissue: #bfe0cf }
.shade-2 { --paper: #95591a; --tissue: #f6d89a }
.shade-3 { --paper: #3a5b8f; --tissue: #c3d6f0 }
.shade-4 { --paper: #744273; --tissue: #e6c8e4 }
.shade-5 { --paper: #56662a; --tissue: #dbe4ae }

/* Three peaks of tissue paper, behind a cord handle. */
.top { position: relative; height: 2.9rem }
.top i {
  position: absolute;
  bottom: -1px;
  background: var(--tissue);
  clip-path: polygon(0 100%, 22% 0, 55% 45%, 80% 18%, 100% 100%);
}
.top i:nth-child(1) { left: 7%; width: 36%; height: 58% }
.top i:nth-child(2) { left: 56%; width: 37%; height: 66%; scale: -1 1 }
.top i:nth-child(3) { left: 30%; width: 40%; height: 48%; filter: brightness(0.93) }
.top::after {
  content: "";
  position: absolute;
  inset: 0 33% -0.55rem;
  border: 0.24rem solid var(--cord);
  border-bottom: 0;
  border-radius: 50% 50% 0 0 / 90% 90% 0 0;
  z-index: 1;
}

.paper {
  flex: 1;
  display: flex;
  flex-direction: column;
  padding: 1rem 0.7rem 0.8rem;
  color: #fff;
  background:
    linear-gradient(#0003, #0003) top / 100% 0.7rem no-repeat,
    linear-gradient(90deg, #0002, #0000 7% 93%, #0002),
    radial-gradient(#ffffff17 0.14rem, #0000 0.16rem) 0 0 / 1.1rem 1.1rem,
    var(--paper);
  border-radius: 0.15rem 0.15rem 0.6rem 0.6rem;
  box-shadow: 0 0.6rem 0.9rem -0.55rem #2a160a99;
}

header { display: flex; align-items: baseline; justify-content: space-between; gap: 0.5rem; padding-inline: 0.2rem }
h3 { margin: 0; min-width: 0; color: inherit; font-size: 1.45rem; line-height: 1.2; overflow-wrap: anywhere }
.value { font-size: 1.1rem; font-variant-numeric: tabular-nums }

.declines { min-height: 1.4rem; margin: 0 0.2rem 0.45rem; font-size: 0.85rem; overflow-wrap: anywhere }
.declines :global(svg) { margin-right: 0.3rem }

.over { align-self: start; margin: 0 0 0.45rem; padding: 0.1rem 0.6rem; color: #2d2019; background: var(--tissue); border-radius: 1rem; font-size: 0.9rem; font-weight: 700 }
@media print { .over { display: none } }

.by-hand {
  display: flex;
  align-items: center;
  gap: 0.5rem;
  margin: 0 0 0.45rem;
  padding: 0.35rem 0.6rem;
  color: #2d2019;
  background: #ffd66b;
  border-radius: 0.45rem;
  font-size: 0.9rem;
  line-height: 1.25;
  overflow-wrap: anywhere;
}
.by-hand :global(svg) { flex: none }
@media print { .by-hand { display: none } }

.things { display: grid; grid-template-columns: minmax(0, 1fr); gap: 0.3rem; margin: 0; padding: 0; list-style: none }

.thing {
  display: flex;
  align-items: center;
  gap: 0.4rem;
  width: 100%;
  min-height: 2.5rem;
  padding: 0.2rem 0.5rem;
  color: #2d2019;
  background: #fffdf8;
  border: 2px solid #0000;
  border-radius: 0.45rem;
  font-size: 0.95rem;
  line-height: 1.15;
  text-align: start;
}
.thing.to-buy { background: var(--to-buy-wash) padding-box; border: 2px dashed var(--to-buy-wash) }
.thing:hover { border-color: #2d2019 }
.thing:focus-visible, .offer:focus-visible, .drop:focus-visible { outline: 3px solid #fff; outline-offset: 0; box-shadow: 0 0 0 5px #2d2019 }
.thing[aria-pressed="true"] {
  position: relative;
  color: #fff;
  background: #2d2019;
  border: 2px solid #fff;
  box-shadow: 0 0.4rem 0.8rem #0007;
  rotate: -2deg;
  scale: 1.06;
}
.thing[aria-pressed="true"] span { color: inherit }
@media (prefers-reduced-motion: no-preference) { .thing { transition: rotate 0.15s, scale 0.15s, opacity 0.15s } }
.barred { opacity: 0.4 }
.pin { flex: none; width: 0.9rem; rotate: 30deg }
.emoji { font-size: 1.1rem }
.name { flex: 1; min-width: 0; overflow-wrap: anywhere }
.price { color: #65554a; font-size: 0.85rem; font-variant-numeric: tabular-nums }
.tag { color: #6b4300; font-size: 0.75rem; font-weight: 700; white-space: nowrap }

.gap {
  display: flex;
  align-items: center;
  gap: 0.5rem;
  padding: 0.35rem 0.6rem;
  background: #0005;
  border-radius: 0.45rem;
  font-size: 0.9rem;
  line-height: 1.25;
}
.gap :global(svg) { flex: none; color: #ffd66b }
.gap small { display: block; color: inherit; font-size: 0.78rem }

.offer {
  display: flex;
  align-items: center;
  gap: 0.5rem;
  min-height: 2.5rem;
  margin-top: 0.45rem;
  padding: 0.2rem 0.5rem;
  color: #2d2019;
  background: var(--tissue);
  border: 2px solid #0000;
  border-radius: 0.45rem;
  font-size: 0.9rem;
  font-weight: 700;
  line-height: 1.15;
  text-align: start;
  overflow-wrap: anywhere;
}
.offer:hover { border-color: #2d2019 }
.offer :global(svg) { flex: none }
@media print { .offer { display: none } }

/* The footer has one height whatever is in it, so that nothing shifts under a finger. */
footer { display: grid; height: 2.9rem; margin-top: auto; padding-top: 0.5rem }
.drop { display: block; overflow: hidden; color: inherit; border: 2px dashed #fff; border-radius: 0.45rem; font-weight: 700; text-align: center; text-overflow: ellipsis; white-space: nowrap }
.drop:hover { background: #fff3 }
.drop.barred { border-color: #0000; opacity: 0.85; font-weight: 400 }

.packed { display: flex; align-items: center; justify-content: center; gap: 0.5rem; color: inherit; border-radius: 0.45rem; cursor: pointer }
.packed:hover { background: #fff2 }
.packed input { margin: 0 }
.tied .packed { color: #2d2019; background: var(--tissue); font-weight: 700 }
.tied .top::before { content: "🎀"; position: absolute; inset: auto 0 -1.1rem; z-index: 2; font-size: 2.3rem; line-height: 1; text-align: center }
