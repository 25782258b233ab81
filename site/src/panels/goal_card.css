.goal {
  grid-area: stage;
  place-self: start end;
  z-index: 1;
  display: grid;
  gap: 0.3rem;
  width: 19rem;
  margin: 0.9rem;
  padding: 0.6rem 0.9rem 0.75rem;
  border-radius: 0.7rem;
  background: #fbf3e2ee;
  box-shadow: 0 2px 10px #3b261526;
  font-size: 0.85rem;
  line-height: 1.3;
}

h2 { display: flex; align-items: baseline; justify-content: space-between; margin: 0; font: 600 1.3rem var(--font-heading); }
small { color: var(--faint-ink); font: 0.75rem var(--font-sans); }
p { margin: 0; }
label { gap: 0.15rem; font-size: 0.8rem; font-weight: 600; }
progress { width: 100%; }

@media (62rem < width < 80rem) and (height < 45rem), (62rem < width < 90rem) and (height < 35rem) {
  .goal { grid-area: goal; width: 100%; margin: 0; border-radius: 0; box-shadow: 0 0 0 1px var(--rule); }
}

@media (max-width: 62rem) {
  .goal { grid-area: goal; place-self: stretch; width: auto; margin: 0 1rem; background: #fffaf0; }
}
