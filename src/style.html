<style>
  body { font: 15px/1.5 system-ui, sans-serif; color: #1c2430; max-width: 68rem; margin: 0 auto; padding: 1rem; }
  header { border-bottom: 1px solid #d5dae1; padding-bottom: .5rem; }
  a { color: #1a5fb4; }
  h1 { overflow-wrap: anywhere; }
  .row { display: flex; flex-wrap: wrap; gap: 0 1rem; }
  .row > * { flex: 1 1 16rem; }
  label { display: block; margin: .5rem 0; }
  input, textarea { display: block; box-sizing: border-box; width: 100%; padding: .35rem; font: 14px ui-monospace, monospace; }
  button { font: inherit; padding: .35rem 1rem; }
  .notice { padding: .6rem .9rem; border-left: 4px solid #b7791f; background: #fdf6e3; overflow-wrap: anywhere; }
  .notice.bad { border-color: #c01c28; background: #fdeeee; }
  .notice.good { border-color: #26794a; background: #ecf7f0; }
  .note { color: #566171; font-size: 13px; }
  .line { display: block; }
  nav > * { margin-right: .6rem; }
  li > a { margin-right: .6rem; unicode-bidi: isolate; } /* so that a name can't reverse its Edit link */
  table { display: block; overflow-x: auto; border-collapse: collapse; font-variant-numeric: tabular-nums; }
  th, td { padding: .3rem .6rem; border-bottom: 1px solid #e3e7ec; text-align: right; vertical-align: top; white-space: nowrap; }
  td.remarks { text-align: left; white-space: normal; color: #9a3412; }
  .passes { color: #26794a; }
  figure { margin: 1rem 0; }
  figcaption { color: #566171; font-size: 13px; }
  svg { max-width: 100%; height: auto; }
  .ideal { color: #1a5fb4; }
  .rounded { color: #d9480f; }
  .figures { display: flex; flex-wrap: wrap; gap: 0 2rem; }
  .plane { border: 1px solid #e3e7ec; }
</style>
