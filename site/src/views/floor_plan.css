/* It's all drawn with borders, since a printer leaves out backgrounds. */
.floor-plan { padding: 0.5rem 4px 0; }
@media print { .crowded { font-size: 10px; } }

ul { display: grid; margin: 0; padding: 0; list-style: none; }
.above { place-items: end; }
.below { place-items: start; }

li {
  position: relative;
  display: flex;
  grid-area: 1 / 1;
  margin: 0;
  padding-inline: 0.3rem;
  border: 0 dashed;
  line-height: 1.25;
  white-space: nowrap;
}

.above li { align-items: start; border-left-width: 1px; }
.below li { align-items: end; justify-content: end; border-right-width: 1px; }
li:not(.mark) { color: #444; }
li:not(.mark) b { font-weight: 400; }

.mark { border-style: solid; }
.mark::after { content: ""; position: absolute; border: 2.5px solid; border-block-width: 6px; }
.above .mark::after { bottom: -6px; left: -3px; }
.below .mark::after { top: -6px; right: -3px; }

.line { position: relative; border-top: 1px solid #777; }

.frame {
  position: absolute;
  inset: -0.8em 0 auto;
  height: 1.6em;
  margin-inline: auto;
  border: solid #777;
  border-width: 1px 2px;
}
