#notice {
  position: fixed;
  right: 0.75rem;
  z-index: 10;
  max-width: min(24rem, 100% - 1.5rem);
  margin: 0;
  padding: 0.45rem 0.75rem;
  font-size: 0.85rem;
  animation: none;
  pointer-events: none;
}
