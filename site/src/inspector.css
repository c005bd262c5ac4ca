/* The height is fixed, so that selecting a gauge doesn't push the page about. */
.inspector {
  display: flex;
  align-items: center;
  gap: 0.6rem;
  height: 3.4rem;
  padding: 0 0.7rem;
  border: 1px dashed var(--line);
  border-radius: 0.7rem;
  outline: none;
}
.inspector:has(input) { border-style: solid; background: var(--panel) }
p { flex: 1; margin: 0; font-size: 0.85rem; line-height: 1.25 }
p:only-child { color: var(--muted-foreground); text-align: center }
input { width: 9.5rem; font-weight: 600 }
