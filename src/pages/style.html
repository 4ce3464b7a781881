<style>
  :root { color-scheme: light dark; font: 1rem/1.5 system-ui, sans-serif }
  body { max-width: 36rem; margin: 2rem auto; padding: 0 1rem }
  label { display: block; margin: 0.75rem 0 }
  input, select { display: block; box-sizing: border-box; width: 100%; padding: 0.4rem; font: inherit }
  button { padding: 0.4rem 1rem; font: inherit }
  table { width: 100%; border-collapse: collapse; font-variant-numeric: tabular-nums }
  th, td { padding: 0.2rem 1rem 0.2rem 0; border-bottom: 1px solid #8884; text-align: left; vertical-align: top }
  td:first-child { overflow-wrap: anywhere }
  [role=alert], [role=status] { margin: 1rem 0; padding: 0.5rem 1rem; border-left: 0.3rem solid #2e8b57 }
  [role=alert] { border-color: #d33 }
</style>
