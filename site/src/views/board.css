.board { gap: 0.7rem; border-color: #1f2b38; background: #0e1722 }
.scrolls { display: grid; grid-template-columns: minmax(40rem, 1fr); overflow-x: auto }

.caption { display: flex; flex-wrap: wrap; align-items: center; justify-content: space-between; gap: 0.3rem 1rem }
.caption p { margin: 0; font-size: 0.8rem }
.processor { padding: 0.1rem 0.65rem; border-radius: 1rem; background: #3ee6a01f; color: #7af0bf }
.processor.down { background: #6d43dd; color: white }
