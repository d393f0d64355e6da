main { display: grid; grid-template-columns: minmax(0, 1fr); align-content: start; gap: 1rem; padding: 1rem }
.board { border-color: #1f2b38; background: #0e1722 }
