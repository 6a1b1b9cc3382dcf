.sheet { display: block; background: white; font-family: Helvetica, Arial, sans-serif; text-anchor: middle; }
.heading { text-anchor: start; }
.name, .crossing { font-weight: bold; }

.cut { stroke: black; stroke-width: 0.15; }
.join { stroke: black; stroke-width: 0.15; stroke-dasharray: 0.6 0.6; }
.goes-under { fill: rgb(0 0 0 / 0.2); }
/* Round dots, so that nobody takes them for a line to cut or for the dashes at a tab. */
.goes-over { fill: none; stroke: black; stroke-width: 0.3; stroke-linecap: round; stroke-dasharray: 0 0.9; }

.deep text { fill: white; }
.deep .goes-under { fill: rgb(0 0 0 / 0.5); }
.deep .goes-over { stroke: white; }

@media screen {
  .sheets { overflow-y: auto; padding: clamp(0.75rem, 2vw, 2rem); background: #2b2320; }
  .sheet { width: 100%; max-width: 80rem; height: auto; margin: 0 auto 1rem; box-shadow: 0 2px 14px rgb(0 0 0 / 0.5); }
}

@media print {
  .sheet { max-width: none; break-inside: avoid; }
  .sheet + .sheet { break-before: page; }
}
