.sheet { display: block; background: white; font-family: Helvetica, Arial, sans-serif; text-anchor: middle; }

/* The heading and both shapes of piece have files of their own, and share these styles. */
.sheet :global(.heading) { text-anchor: start; }
.sheet :global(.name), .sheet :global(.crossing) { font-weight: bold; }

.sheet :global(.cut) { stroke: black; stroke-width: 0.15; }
.sheet :global(.join) { stroke: black; stroke-width: 0.15; stroke-dasharray: 0.6 0.6; }
.sheet :global(.goes-under) { fill: rgb(0 0 0 / 0.2); }
/* Round dots, so that nobody takes them for a line to cut or for the dashes at a tab. */
.sheet :global(.goes-over) { fill: none; stroke: black; stroke-width: 0.3; stroke-linecap: round; stroke-dasharray: 0 0.9; }

.sheet :global(.deep text) { fill: white; }
.sheet :global(.deep .goes-under) { fill: rgb(0 0 0 / 0.5); }
.sheet :global(.deep .goes-over) { stroke: white; }

@media screen {
  .sheets { overflow-y: auto; padding: clamp(0.75rem, 2vw, 2rem); background: #2b2320; }
  .sheet { width: 100%; max-width: 80rem; height: auto; margin: 0 auto 1rem; box-shadow: 0 2px 14px rgb(0 0 0 / 0.5); }
}

@media print {
  .sheet { max-width: none; break-inside: avoid; }
  .sheet + .sheet { break-before: page; }
}
