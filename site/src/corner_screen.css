.top { display: grid; grid-template-columns: minmax(0, 1fr); gap: 1rem }
h1 { flex: auto }
@media (width >= 40rem) { .top > header { margin-bottom: 0.5rem } }
.invitation-code { font: 700 1.4rem ui-monospace, monospace; letter-spacing: 0.12em; user-select: all }
