.troupe > li { align-items: center; gap: 0.75rem; overflow-wrap: anywhere }
