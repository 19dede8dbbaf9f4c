.countdown { flex: none; font-size: 0.9rem; font-variant-numeric: tabular-nums }
