.stars { color: #9a8f7a55; letter-spacing: 0.08em; line-height: 1.1 }
.earned { color: #e5a50f }
