.invitation-code { font: 700 1.4rem ui-monospace, monospace; letter-spacing: 0.12em; user-select: all }
