<style>
  body { margin: 0 auto; max-width: 72rem; padding: 2rem; background: #fff; color: #1b1b1b; font: 1rem/1.4 system-ui, sans-serif; }
  h2 { margin-top: 3rem; border-bottom: 1px solid #c6c6c6; }
  ul.tiles { display: grid; gap: 1rem; grid-template-columns: repeat(auto-fill, minmax(11rem, 1fr)); padding: 0; list-style: none; }
  ul.scale { gap: .75rem .25rem; grid-template-columns: repeat(auto-fill, minmax(4.5rem, 1fr)); font-size: .8rem; }
  .chip { height: 3.5rem; margin-bottom: .3rem; border-radius: .4rem; box-shadow: inset 0 0 0 1px #8886; print-color-adjust: exact; }
  .sample { display: grid; place-items: center; }
  b, code, small { display: block; overflow-wrap: anywhere; }
  small { color: #525252; }
  .withheld { padding: .25rem 1rem; border-left: .3rem solid #b62419; background: #fff8f6; }
</style>
