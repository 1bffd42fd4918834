.shared, .uncopied {
  display: flex;
  flex: auto;
  flex-wrap: wrap;
  align-items: center;
  justify-content: end;
  gap: 0.25rem 0.5rem;
  color: var(--dim);
  font-size: 0.8rem;
  font-weight: 400;
}

.shared p { margin: 0; }
.shared b { color: var(--gold); font-weight: 600; }
.uncopied input { flex: 1 1 12rem; min-width: 0; }
