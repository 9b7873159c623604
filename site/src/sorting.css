.trail { display: flex; flex-wrap: wrap; align-items: center; gap: 0.4rem; min-height: 2.25rem; }
.reply { border-color: var(--rule); border-radius: 2rem; background: var(--sheet); box-shadow: none; }
.reply:hover { text-decoration: line-through; }
