.sliders { display: grid; gap: 0.4rem; padding: 0 }

.slider {
  display: grid;
  grid-template-columns: auto 1fr;
  align-items: baseline;
  gap: 0.1rem;
  font-size: 0.87rem;
}

.slider .reading { grid-area: 1 / 2; justify-self: end }
.slider input { grid-column: 1 / -1; width: 100% }
