p { margin-top: 0.5rem; font-size: 0.8rem; color: var(--muted-foreground) }

.key { display: flex; flex-wrap: wrap; gap: 0.3rem; margin-top: 0.7rem }
.key button {
  display: grid;
  place-content: center;
  width: 1.85rem;
  height: 1.85rem;
  border-radius: 50%;
  font-size: 0.8rem;
  font-weight: 600;
  color: #14121f;
}
.key [aria-pressed="true"] { box-shadow: 0 0 0 2px var(--forest), 0 0 0 4px var(--cream) }

.cut { margin-top: 0.6rem }
