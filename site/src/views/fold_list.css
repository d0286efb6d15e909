/* A long name widens its column, and wraps if that's not enough. */
.folds {
  display: grid;
  grid-template-columns: repeat(3, minmax(5rem, auto));
  gap: 0.3rem;
  margin: 0;
  padding: 0;
  list-style-position: inside;
  font-size: 0.8rem;
}

li {
  margin: 0;
  padding: 0.2rem 0.5rem;
  border: 1px solid var(--rule);
  border-radius: 0.4rem;
}

.closed { background: #fff }
.moving { background: var(--primary); border-color: var(--primary); color: #fff }
.open { border: 1px dashed #b9ad96; color: var(--muted-foreground) }

@media (forced-colors: active) {
  .moving { forced-color-adjust: none; background: Highlight; color: HighlightText }
}
