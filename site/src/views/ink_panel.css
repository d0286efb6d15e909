.wells { display: flex; justify-content: space-between; padding: 0.25rem }

.wells button {
  width: 2.4rem;
  height: 2.4rem;
  border-radius: 50%;
  background-image: radial-gradient(circle at 34% 28%, #fff6, #fff0 38%);
}

.wells button[aria-pressed="true"] { box-shadow: 0 0 0 2px var(--desk), 0 0 0 4px var(--primary) }
