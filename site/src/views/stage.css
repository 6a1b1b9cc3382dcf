/* The caption and the tools sit in the corners that a round ball leaves free. */
.stage {
  position: relative;
  display: grid;
  grid-template-columns: minmax(0, 1fr);
  align-content: space-between;
  padding: 1rem 1.25rem;
  color: #f6ead2;
  background: radial-gradient(circle, #41352e, #191413 75%);
}

h2 { margin: 0; font-size: 1.35rem; font-weight: 400; overflow: hidden; text-overflow: ellipsis; white-space: nowrap; }
hgroup p { margin: 0; color: #c2b19b; }

.frame { position: absolute; inset: 3.6rem 0 2.6rem; display: grid; place-items: center; container-type: size; }

canvas { width: 100cqmin; height: 100cqmin; touch-action: none; cursor: grab; outline-offset: -2px; }
canvas:active { cursor: grabbing; }

/* Only the buttons lie on top of the canvas, so a press between them reaches the ball. */
.tools > * { position: relative; }
