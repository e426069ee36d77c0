<style>
  body { font: 12pt/1.45 Georgia, serif; max-width: 42em; margin: 2em auto; padding: 0 1em; }
  h1, h2, h3, dt, .conflict { font-family: Helvetica, Arial, sans-serif; }
  h1 { font-size: 1.5em; }
  h2 { font-size: 1.15em; margin-top: 2.2em; border-bottom: 2px solid; }
  h3 { font-size: 1em; margin: 1.3em 0 0.3em; }
  h2, h3 { break-after: avoid; }
  p { margin: 0.2em 0; }
  dl { display: grid; grid-template-columns: 15em 1fr; gap: 1em; margin: 0.5em 0 0.5em 1.5em; }
  dl { break-inside: avoid; align-items: baseline; }
  dt { font-size: 0.85em; }
  dd { margin: 0; }
  .remark { color: #666; }
  .conflict { color: #a00; border-left: 4px solid; padding-left: 0.6em; font-size: 0.9em; }
</style>
