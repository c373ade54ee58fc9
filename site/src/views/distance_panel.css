strong { color: var(--foreground); white-space: nowrap; }
