p { margin-top: 0.6rem; color: var(--dim); }
b { color: var(--ivory); font-weight: 600; }
.keys { max-width: 20rem; margin-top: 1rem; }
