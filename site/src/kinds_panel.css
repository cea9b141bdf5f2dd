ul { margin: 0; padding: 0; list-style: none }
li { display: grid; grid-template-columns: auto minmax(0, 1fr) auto; align-items: center; gap: 0.15rem 0.45rem; padding-block: 0.6rem; border-top: 1px solid var(--edge) }
li input { width: 100%; font-weight: 700 }
li select { width: 2.6rem; padding: 0; appearance: none; background-image: none; font-size: 1.15rem; text-align: center; cursor: pointer }
small { grid-column: 2 / -1; display: flex; justify-content: space-between; gap: 0.5rem }

.stepper { display: flex; align-items: center }
.stepper output { width: 1.8rem; font-size: 1.2rem; font-weight: 700; text-align: center }

form { display: grid; grid-template-columns: minmax(0, 1fr) auto; gap: 0.45rem }
