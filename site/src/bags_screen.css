.bags, .spare ul {
  display: grid;
  grid-template-columns: repeat(auto-fill, minmax(min(15.5rem, 100%), 1fr));
  margin: 0;
  padding: 0;
  list-style: none;
}
.bags { gap: 1.2rem }
.spare ul { gap: 0.5rem }
.spare :global(.thing) { border-color: #d9c9b4 }
.spare :global(.thing:hover) { border-color: #2d2019 }

.hint { display: flex; flex-wrap: wrap; align-items: center; justify-content: space-between; gap: 0.3rem 1rem; min-height: 2.2rem; margin-block: -0.3rem -0.6rem }
.hint p { margin: 0 }
.hint button { margin-left: 0.5rem }

.in-hand {
  position: fixed;
  inset: auto 0.6rem 0.8rem;
  z-index: 5;
  display: flex;
  flex-wrap: wrap;
  align-items: center;
  gap: 0.5rem;
  max-width: 52rem;
  margin-inline: auto;
  padding: 0.8rem 1.1rem;
  color: #fff;
  background: #2d2019;
  border: 2px solid #fff;
  border-radius: 0.9rem;
  box-shadow: 0 0.5rem 1.5rem #0007;
}
.in-hand div { flex: 1 1 20rem; overflow-wrap: anywhere }
.in-hand p { margin: 0; font-size: 0.9rem }
.in-hand .problem { color: #ffd66b; font-weight: 700 }
.in-hand button { color: #2d2019; background: #fffdf8 }

.next-step { justify-items: center; padding-block: 2.2rem; text-align: center }
