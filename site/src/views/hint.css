.hints { display: grid; align-items: center; color: #ffb454; font-weight: 600; line-height: 1.2; text-align: center }
.hints p { grid-area: 1 / 1; user-select: none }
.hints .room { visibility: hidden }
