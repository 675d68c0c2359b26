.hints { display: grid; align-items: center; color: var(--primary); font-weight: 600; line-height: 1.2; text-align: center }
.hints p { grid-area: 1 / 1; user-select: none }
.hints .room { visibility: hidden }
