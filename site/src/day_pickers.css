.days { display: grid; grid-template-columns: repeat(7, minmax(0, 1fr)); gap: 0.25rem }
.days > span { color: var(--muted-foreground); font-size: 0.75rem; text-align: center }

button { flex-direction: column; gap: 0; height: 2.5rem; min-width: 0; padding: 0; line-height: 1.1 }
button small { color: inherit; font-size: 0.625rem }
button[aria-pressed=true] { background: var(--primary); color: var(--primary-foreground) }
button[aria-pressed=true].spoiled { position: relative; overflow: visible; background: var(--cold); color: var(--background) }

.mark {
  position: absolute;
  bottom: -0.25rem;
  right: -0.1875rem;
  display: flex;
  padding: 1px;
  border: 1px solid;
  border-radius: 50%;
  background: var(--card);
  color: var(--cold);
  font-size: 0.75rem;
}
