<style>
  body { font: 15px/1.5 system-ui, sans-serif; color: #1c2430; max-width: 68rem; margin: 0 auto; padding: 1rem; }
  header { border-bottom: 1px solid #d5dae1; padding-bottom: .5rem; }
  a { color: #1a5fb4; }
  h1 { overflow-wrap: anywhere; }
</style>
