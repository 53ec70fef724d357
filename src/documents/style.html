<style>
  body { font: 11pt/1.4 sans-serif; max-width: 60em; margin: 2em auto; padding: 0 1em; }
  h2 { margin-top: 1.6em; font-size: 1.2em; break-after: avoid; }
  dl { display: grid; grid-template-columns: max-content auto; gap: 0 1.5em; }
  dt { color: #555; }
  dd { margin: 0; }
  table { width: 100%; border-collapse: collapse; font-size: 0.9em; }
  tr { break-inside: avoid; }
  th, td { padding: 0.3em 0.5em; border-bottom: 1px solid #ccc; text-align: left; vertical-align: top; }
  th { border-bottom: 2px solid #333; vertical-align: bottom; }
  td { white-space: pre-line; }
  .number { text-align: right; font-variant-numeric: tabular-nums; }
  td.number { white-space: pre; }
  .marked { font-weight: bold; background: #f0f0f0; }
  @page { size: A4; margin: 15mm; }
</style>
