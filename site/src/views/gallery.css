/* Where there's room beside the ball, the gallery runs down the edge of the stage. */
@media (width >= 1150px) and (height >= 660px) and (aspect-ratio >= 3/2) {
  .gallery { position: fixed; top: calc(50% + 0.75rem); right: 27.25rem; translate: 0 -50%; width: 4.25rem; }
  .gallery h2 { color: #c2b19b; font-size: 1rem; font-weight: 400; text-align: center; }
  .gallery .tiles.six { grid-template-columns: 1fr; }
  .gallery .tile { color: #f6ead2; background: none; }
  .gallery .tile[aria-pressed="true"]:enabled { border-color: #6d5c4e; background: rgb(255 255 255 / 0.06); }
  .gallery .tile canvas { width: 3rem; height: 3rem; }
}
