<style>
  :root { color-scheme: light dark; }
  body { font: 1rem/1.4 system-ui, sans-serif; max-width: 42rem; margin: 1rem auto; padding: 0 1rem; }
  h1 { font-size: 1.5rem; }
  nav { display: flex; justify-content: space-between; gap: 1rem; }
  table { width: 100%; border-collapse: collapse; font-variant-numeric: tabular-nums; }
  th, td { padding: 0.3rem 0.5rem; border-bottom: 1px solid #8886; text-align: right; }
  th:first-child { text-align: left; }
  .notice { padding: 0.75rem; border-left: 0.3rem solid #d90; background: #d902; font-size: 1.2rem; }
  tr.now { background: #d903; }
  h2 { font-size: 1.2rem; }
  .reason { margin-bottom: 0.5rem; white-space: pre-wrap; overflow-wrap: anywhere; }
  @media print { nav, .download { display: none; } }
</style>
