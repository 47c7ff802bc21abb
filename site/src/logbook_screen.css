button { text-align: start; cursor: pointer }
button b { color: var(--primary-text) }
button:hover b { text-decoration: underline }
.note { display: block; max-width: 28rem }
