.sit-out { flex-wrap: nowrap; justify-content: space-between }
.sit-out button { flex: none }
