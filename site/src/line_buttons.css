.lines { --gap: 0.5rem }
.lines:empty { display: none }
