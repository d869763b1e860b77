/* Everything here is measured in the message's own columns (ch) and rows (--row). */
.scroller {
  --row: 22px;
  --gutter: 60px;
  display: grid;
  flex: 1;
  grid-template: auto 1fr / minmax(max-content, 1fr);
  min-height: 0;
  overflow: auto;
  scroll-padding: 4rem 2rem 2rem var(--gutter);
  color: var(--ink);
  font: 14px / var(--row) var(--mono);
  font-kerning: none;
  font-variant-ligatures: none;
  tab-size: 8;
}

.sheet {
  position: relative;
  min-width: calc(var(--gutter) + (var(--columns) + 2) * 1ch);
  padding: 14px 2ch calc(3 * var(--row)) var(--gutter);
}

/* The line that prose never crosses. */
.sheet::after {
  content: "";
  position: absolute;
  inset: 0 auto 0 calc(var(--gutter) + var(--columns) * 1ch);
  border-left: 1px dashed var(--stop);
  opacity: .45;
  pointer-events: none;
}

.sheet textarea {
  position: absolute;
  inset: 0 0 0 calc(var(--gutter) - 12px);
  z-index: 1;
  width: calc(100% - var(--gutter) + 12px);
  max-width: none;
  height: 100%;
  max-height: none;
  padding: 14px 0 0 12px;
  overflow: hidden;
  border: 0;
  border-radius: 0;
  outline: 0;
  background: none;
  box-shadow: none;
  color: transparent;
  caret-color: var(--ink);
  font: inherit;
  field-sizing: fixed;
  white-space: pre;
  resize: none;
}

.sheet textarea::selection { background: light-dark(#1f6f6b33, #72cfc440); color: transparent }

#cursor {
  position: absolute;
  top: calc(14px + var(--cursor-row) * var(--row));
  left: calc(var(--gutter) + var(--cursor-column) * 1ch - 1px);
  z-index: 1;
  width: 2px;
  height: var(--row);
  background: var(--stop);
  pointer-events: none;
}

textarea:focus + #cursor { opacity: 0 }

/* The sheet doesn't know of a word that's being composed, so the field shows its own text. */
.is-composing textarea, .is-composing textarea::selection { color: var(--ink) }
.is-composing .line { visibility: hidden }

.passage { position: relative }
.line { height: var(--row); white-space: pre }
.level-1 { color: var(--level-1) }
.level-2 { color: var(--level-2) }
.level-3 { color: var(--level-3) }
.marker { color: var(--stop) }
.trim-mark, .trim-mark span { color: var(--muted-foreground) }
.mended { border-radius: 3px; background: var(--mend) }

.passage:is([data-kind=log], [data-kind=tabular]) {
  border-radius: 1px;
  background: var(--fixed);
  box-shadow: -7px 0 var(--fixed), 7px 0 var(--fixed);
}

/* A mark is an icon, and a bracket as tall as its passage. */
.mark {
  position: absolute;
  inset: 1px auto 1px calc(12px - var(--gutter));
  display: flex;
  align-items: start;
  justify-content: center;
  width: calc(var(--gutter) - 28px);
  height: auto;
  min-height: 0;
  padding: 3px 0 0;
  border-right: 2px solid var(--rule);
  border-radius: 5px 0 0 5px;
  color: var(--muted-foreground);
}

.mark:hover { background: var(--fixed); color: var(--ink) }
.is-current .mark { border-color: var(--ink); color: var(--ink) }

/* A dot shows that the writer has overruled the guess. */
.mark.is-chosen::after {
  content: "";
  position: absolute;
  inset: 2px 2px auto auto;
  border: 2.5px solid var(--stop);
  border-radius: 50%;
}

.mark svg { width: 14px; height: 14px }
.is-mended .mark { border-color: var(--mend-ink); color: var(--mend-ink) }

.ruler {
  position: sticky;
  top: 0;
  z-index: 2;
  height: 32px;
  overflow: hidden;
  border-bottom: 1px solid var(--rule);
  background: var(--paper);
}

.ruler::before {
  content: "";
  position: absolute;
  inset: auto auto 0 var(--gutter);
  width: calc(var(--widest) * 1ch + 1px);
  height: 9px;
  background:
    linear-gradient(90deg, var(--muted-foreground) 1px, transparent 0) 0 100% / 10ch 9px repeat-x,
    linear-gradient(90deg, var(--rule) 1px, transparent 0) 0 100% / 1ch 5px repeat-x;
}

.numeral, .stop { position: absolute; translate: -50%; pointer-events: none }

/* These are scaled, since a smaller font would have narrower columns. */
.numeral { left: calc(var(--gutter) + var(--at) * 1ch); top: 2px; scale: .75; color: var(--muted-foreground) }

.stop {
  left: calc(var(--gutter) + var(--columns) * 1ch);
  top: 2px;
  width: 36px;
  height: 30px;
  background: var(--stop);
  clip-path: polygon(0 0, 100% 0, 100% 70%, 50% 100%, 0 70%);
  color: var(--paper);
  font-weight: 700;
  text-align: center;
  scale: .9;
  transform-origin: bottom;
}

/* The slider itself can't be seen, and its thumb lies over the stop. */
.ruler input {
  position: absolute;
  inset: 0 auto 0 calc(var(--gutter) + var(--narrowest) * 1ch - 18px);
  width: calc((var(--widest) - var(--narrowest)) * 1ch + 36px);
  max-width: none;
  height: 100%;
  margin: 0;
  appearance: none;
  opacity: 0;
  font: inherit;
  cursor: ew-resize;
}

.ruler input::-webkit-slider-thumb { appearance: none; width: 36px; height: 32px }
.ruler input::-moz-range-thumb { width: 36px; height: 32px; border: 0 }
.ruler input:focus-visible + .stop { background: var(--ink) }

/* Where the whole ruler doesn't fit, it's a plain slider across the screen. */
@media (max-width: 960px) {
  .ruler { left: 0; width: calc(100vw - 3rem); border-color: transparent }
  .ruler::before { inset: 50% 24px auto; width: auto; height: 2px; background: var(--rule) }
  .ruler input { left: 6px; width: calc(100% - 12px) }
  .numeral { display: none }

  .stop {
    --share: calc((var(--columns) - var(--narrowest)) / (var(--widest) - var(--narrowest)));
    top: 4px;
    left: calc(24px + var(--share) * (100% - 48px));
    height: var(--row);
    border-radius: 11px;
    clip-path: none;
  }
}

@media (max-width: 700px) {
  .scroller { --gutter: 46px; font-size: 13px }
  .ruler { width: 100vw }
  .mark { left: calc(4px - var(--gutter)); width: calc(var(--gutter) - 16px) }
}
