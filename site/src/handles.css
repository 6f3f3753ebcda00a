.handles { position: absolute; inset: 0; pointer-events: none }

.handle {
  --tone: #6d8db8;
  position: absolute;
  display: grid;
  place-items: center;
  translate: -50% -50%;
  border-radius: 50%;
  cursor: grab;
  pointer-events: auto;
  touch-action: none;
  user-select: none;
}

/* A finger needs more to aim at than the eye does. */
.handle::before { content: ""; position: absolute; inset: -12px; border-radius: 50% }
.handle:active { cursor: grabbing }
.handle:hover { --tone: #c5e9ff }
.handle.chosen { --tone: #82d2ff; z-index: 1 }

.knob {
  width: max(24px, 4.4cqmin);
  aspect-ratio: 1;
  border: 2px solid var(--tone);
  background: #0a1426;
  color: var(--tone);
  font-size: max(12px, 1.9cqmin);
  font-weight: 600;
  line-height: 1;
}

.knob.chosen { background: var(--tone); color: #04121f; box-shadow: 0 0 18px #82d2ff66 }

.tip { width: 13px; aspect-ratio: 1; border: 2px solid var(--tone); opacity: 0.6 }
.tip.chosen,
.tip:hover { width: 17px; background: #82d2ff33; opacity: 1 }
