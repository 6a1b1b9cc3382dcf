.stage {
  position: relative;
  display: grid;
  grid-template: auto minmax(0, 1fr) auto / minmax(0, 1fr);
  padding: 1rem 1.25rem;
  color: #f6ead2;
  background: radial-gradient(circle at 50% 48%, #3a2f2a, #191413 75%);
}

h2 { margin: 0; font-size: 1.25rem; font-weight: 400; }
hgroup p { margin: 0; color: #c2b19b; }

.frame { display: grid; place-items: center; container-type: size; }
canvas { width: 100cqmin; height: 100cqmin; }
