li {
  display: grid;
  grid-template-columns: repeat(2, minmax(0, 1fr));
  align-items: center;
  gap: 0.25rem 1rem;
  margin: 0;
  padding-block: 0.5rem;
  border-top: 1px solid var(--border);
}

.essay { display: grid; overflow-wrap: anywhere }
.essay small { overflow: hidden; text-overflow: ellipsis; white-space: nowrap }
.left-out strong { color: var(--muted-foreground); text-decoration: line-through }
select { width: 100%; max-width: none; text-overflow: ellipsis }
.obstacle { grid-column: 1 / -1 }
.unsettled { margin: 0; font-size: 0.9rem; font-weight: 600 }

@media (max-width: 560px) {
  li { grid-template-columns: minmax(0, 1fr) }
}
