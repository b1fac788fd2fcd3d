.share { padding: 4px 8px; border-radius: 6px; background: color-mix(in srgb, var(--eaten) var(--strength), transparent); }
