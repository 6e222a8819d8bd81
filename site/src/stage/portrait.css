.portrait {
  display: inline-grid;
  flex: none;
  place-items: center;
  width: 2.2rem;
  height: 2.2rem;
  overflow: hidden;
  border-radius: 50%;
  background: var(--night);
  color: #f0c5a2;
  font-size: 1.1rem;
}

svg { width: 100%; height: 100% }

@media (max-width: 36rem) {
  .portrait { width: 1.7rem; height: 1.7rem; margin-block: 0.25rem; font-size: 0.9rem }
}
