.run { display: grid; grid-template-columns: 2rem minmax(0, 1fr); align-items: baseline; margin-top: 0.25rem; }
.marks { display: grid; grid-template-columns: repeat(auto-fill, minmax(5.75rem, 1fr)); gap: 0.25rem; }

.marks .tile { padding: 0.3rem 0; font-size: 0.8125rem; font-weight: 700; }
.marks .later { color: var(--muted-foreground); font-weight: 400; }
.marks .later[aria-pressed="false"] { border: 1.5px dashed var(--border); background: none; }

ul { display: grid; gap: 0.375rem; margin: 0; padding-inline-start: 1.1rem; }
