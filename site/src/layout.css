.brand img { width: 1.9rem; height: 1.9rem }
.account-link { color: inherit; text-decoration: none }
.signed-out { visibility: hidden }
