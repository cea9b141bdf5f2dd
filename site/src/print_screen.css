.choices { display: flex; flex-wrap: wrap; align-items: end; gap: 0.8rem 1.2rem }
.choices label:has([type="checkbox"]) { margin-bottom: 0.3rem }
.choices button { margin-left: auto }

.sheets { display: grid; grid-template-columns: repeat(auto-fill, minmax(min(28rem, 100%), 1fr)); gap: 1.1rem }

@media print {
  .controls { display: none }
  .sheets { display: block }
  .one-to-a-page :global(.slip) { font-size: 26pt }
  .one-to-a-page :global(.slip:not(:first-child)) { break-before: page }
}
