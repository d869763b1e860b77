@import "stet/look";
@import "./styles/sheet.css";

@palette { color: #1f6f6b; gray: warm }

:root {
  --radius: 8px;
  --font-size: 15px;
  --mono: ui-monospace, "SF Mono", "Cascadia Mono", Menlo, "DejaVu Sans Mono", Consolas, monospace;
  --desk: light-dark(#efebe2, #151513);
  --paper: light-dark(#fffdf8, #1f1f1c);
  --ink: light-dark(#24221e, #ece8df);
  --rule: light-dark(#e0dacb, #383731);
  --level-1: light-dark(#17645f, #72cfc4);
  --level-2: light-dark(#7b3d8f, #d3a6e6);
  --level-3: light-dark(#2c56a3, #9dbcf5);
  --stop: light-dark(#b8431f, #f29772);
  --fixed: light-dark(#f3efe4, #2a2a26);
  --mend: light-dark(#fbe7a8, #54461a);
  --mend-ink: light-dark(#8a5a00, #f0c75e);
}

body { background: var(--desk) }

.app {
  display: grid;
  grid-template: auto minmax(0, 1fr) / minmax(0, 1fr);
  height: 100dvh;
  max-width: 84rem;
  margin: 0 auto;
  padding: 0 1.25rem 1.25rem;
}

.masthead { display: flex; align-items: center; gap: .25rem; padding: .8rem 0 }
.masthead hgroup { display: flex; align-items: baseline; gap: .75rem; margin: 0 auto 0 .5rem }
.masthead h1 { margin: 0; font: 700 1.45rem/1 Charter, "Iowan Old Style", Georgia, serif }
.masthead p { margin: 0; color: var(--muted-foreground) }

.logo {
  padding: .5rem .45rem;
  border-radius: var(--radius);
  background: var(--level-1);
  color: var(--paper);
  font: 700 1rem/1 var(--mono);
}

.desk { display: flex; gap: 1.5rem; min-height: 0; padding: 0 }

.paper {
  display: flex;
  flex: 1;
  flex-direction: column;
  min-width: 0;
  overflow: hidden;
  border: 1px solid var(--rule);
  border-radius: 10px;
  background: var(--paper);
  box-shadow: 0 1px 2px #0000000f, 0 10px 30px -12px #00000026;
}

.toolbar, .status-bar { display: flex; align-items: center; gap: .25rem; padding: .3rem .6rem }
.toolbar { border-bottom: 1px solid var(--rule) }
.toolbar label { margin: 0 .5rem 0 auto; font-size: .87rem; white-space: nowrap }
.divider { height: 1.1rem; margin: 0 .3rem; border-left: 1px solid var(--rule) }
.status-bar { gap: 1rem; border-top: 1px solid var(--rule); color: var(--muted-foreground); font-size: .87rem }
.status-bar .place { margin: 0 .5rem 0 auto; font-variant-numeric: tabular-nums }

.mark-menu { width: 18rem }
.mark-menu p { max-width: 27rem; margin: 0; padding: .4rem .6rem .5rem; color: var(--muted-foreground); font-size: .87rem }
[role=menu] small { flex: 1; padding-left: 1rem; color: var(--muted-foreground); text-align: right }

.guide { flex: 0 0 15.5rem; overflow: auto; font-size: .93rem }

.guide h2 {
  margin: .6rem 0;
  color: var(--muted-foreground);
  font-size: .75rem;
  font-weight: 700;
  letter-spacing: .08em;
  text-transform: uppercase;
}

.guide ol { margin: 0 0 1.75rem; padding-left: 1.5rem }
.guide ol li { margin-bottom: .7rem }
.guide ol li::marker { color: var(--stop); font: 700 .85rem var(--mono) }
.guide > button { width: 100%; justify-content: space-between; padding-inline: 0 }

.legend { margin: 0 0 1rem; padding: 0; list-style: none }
.legend li { display: flex; align-items: center; gap: .6rem; margin: 0; padding: .35rem 0; border-bottom: 1px solid var(--rule) }
.legend small, .legend .is-absent { color: var(--muted-foreground) }
.legend b { margin-left: auto; font-family: var(--mono); font-weight: 400 }
.legend li:last-child:not(.is-absent) { color: var(--mend-ink) }

dialog.comparison { width: min(84rem, 96vw); max-width: none }
.comparison header { display: flex; align-items: start; justify-content: space-between; gap: 1rem }

.sides { display: grid; grid-template-columns: repeat(auto-fit, minmax(min(30rem, 100%), 1fr)); gap: 1rem; align-items: start }
.sides > * { margin: 0; zoom: .92 }

@media (max-width: 1100px) {
  .guide, .masthead p { display: none }
}

@media (max-width: 860px) {
  .toolbar .wide-only { display: none }
}

@media (max-width: 700px) {
  .app { padding: 0 }
  .masthead { padding: .5rem .6rem }
  .paper { border-width: 1px 0 0; border-radius: 0 }
  .toolbar { gap: 0; padding-inline: .25rem }
  .toolbar button { flex: 0 1 2.75rem; min-width: 0; padding-inline: 0 }
  .toolbar label { flex: none }
  .divider, .status-bar .depth { display: none }
}
