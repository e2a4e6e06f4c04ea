h2 { margin: 0 0 0.4rem; font-size: 0.95rem }
small { color: var(--muted-foreground); font-size: 0.75rem; font-weight: 400 }

/* A reversed column starts scrolled to its end, where the newest note is, and stays there. */
.thread { display: flex; flex-direction: column-reverse; max-height: 11rem; overflow-y: auto }
.notes { display: flex; flex-direction: column; gap: 0.4rem }
.thread:has(.note) { margin-bottom: 0.5rem }

.note {
  align-self: start;
  max-width: 85%;
  padding: 0.3rem 0.7rem;
  border-radius: var(--radius);
  background: color-mix(in srgb, var(--land) 35%, var(--background));
}

.note.mine { align-self: end }
.note p { margin: 0 }
.note small { display: block }
form { max-width: none }
form div { flex: 1 }
input { width: 100% }
