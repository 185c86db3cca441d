<style>
  :root { color-scheme: light dark; font: 16px/1.5 system-ui, sans-serif }
  body { max-width: 64rem; margin: 0 auto; padding: 1rem }
  nav { display: flex; gap: 1.5rem; padding-bottom: .75rem; border-bottom: 1px solid #8886 }
  nav form { margin-left: auto }
  [role=alert] { padding-left: .75rem; border-left: 4px solid #d33 }
  table { width: 100%; border-collapse: collapse; margin-bottom: 1rem }
  th, td { padding: .4rem .75rem .4rem 0; border-bottom: 1px solid #8884; text-align: left; vertical-align: top }
  code, output { font-family: ui-monospace, monospace; overflow-wrap: anywhere }
  .lines { white-space: pre-line }
  time { white-space: nowrap }
  label { display: block; max-width: 28rem; margin-bottom: .75rem }
  input, textarea { display: block; box-sizing: border-box; width: 100% }
  input[type=checkbox] { display: inline; width: auto }
  fieldset { margin: 0 0 .75rem; border: 1px solid #8886 }
  .key { max-width: none; margin: .25rem 0; overflow-wrap: anywhere }
  td ul { margin: 0; padding-left: 1.25rem }
  input, textarea, button { font: inherit }
</style>
