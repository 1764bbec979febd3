.stars { letter-spacing: 0.08em; line-height: 1.1 }
.earned { color: #e5a50f }
