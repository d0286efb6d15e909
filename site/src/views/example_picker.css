button {
  display: flex;
  justify-content: start;
  align-items: center;
  gap: 1rem;
  width: 100%;
  padding: 0.35rem;
  border-radius: 0.6rem;
}

button:hover { background: #fff }

img { flex: none; width: 5.75rem; height: 5.75rem; border-radius: 50%; background: radial-gradient(#1f7479, #0f4350) }
strong { display: block; font: italic 1.15rem var(--font-heading) }
small { color: var(--muted-foreground) }
