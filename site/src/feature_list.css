.features { display: grid; grid-template-columns: 1fr 1fr; gap: 0.3rem 0.75rem; }
li { display: flex; align-items: center; gap: 0.35rem; }
.agrees { font-weight: 700; }
.unchecked { color: var(--pencil); }
.differs { color: var(--missing); }
