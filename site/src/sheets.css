/* Sizes are in ems, so that one font size sets how large a sheet prints. */
.sheet {
  padding: 1.1em 1.2em;
  color: #000;
  background: #fff;
  border: 2px dashed #999;
  font-size: clamp(1.05rem, 4vw, 1.3rem);
  line-height: 1.25;
  overflow-wrap: anywhere;
}

header { display: flex; flex-wrap: wrap; align-items: end; justify-content: space-between; gap: 0.2em 1em; padding-bottom: 0.35em; border-bottom: 3px solid #000 }
h3 { margin: 0; color: inherit; font-size: 2.1em; line-height: 1.1 }
header p { display: grid; margin: 0 0 0 auto; font-size: 0.7em; text-align: end }

.ticks, .sums { margin: 0.5em 0; padding: 0; list-style: none }
:is(.ticks, .sums) li { display: flex; gap: 0.55em; padding-block: 0.2em; break-inside: avoid }
.ticks li::before { content: ""; flex: none; width: 0.95em; height: 0.95em; margin-top: 0.12em; border: 2px solid #000; border-radius: 0.15em }
.ticks em { font-size: 0.8em }
:is(.ticks, .sums) small { display: block; font-size: 0.7em }
.amount { margin-left: auto; white-space: nowrap }

.total { display: flex; justify-content: space-between; gap: 1em; margin: 0; padding-top: 0.4em; border-top: 3px solid #000; font-size: 1.25em; font-weight: 700 }
.note { margin: 0.4em 0 0; font-size: 0.8em }

h4 { margin: 0.7em 0 0; color: inherit; font-size: 1.15em; break-after: avoid }
.balance { padding-top: 0.3em; border-top: 3px solid #000; font-weight: 700; break-inside: avoid }

@media print {
  .sheet { font-size: 20pt }

  /* Two slips of the usual length fit on a sheet of Letter or A4. */
  .slip { min-height: 118mm; margin-bottom: 4mm; padding-block: 0.8em; break-inside: avoid }
  .shopping, .report { border: 0 }
  .report { font-size: 16pt }
  .shopping:not(:last-child) { break-after: page }
}
