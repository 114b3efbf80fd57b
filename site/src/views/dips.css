.dips { display: flex; flex-wrap: wrap; gap: 0.3rem; max-height: 4.2rem; padding: 0 0.6rem; overflow-y: auto; }
.dips button { min-height: 1.5rem; padding: 0 0.45rem; color: var(--lost); font-size: 0.8rem; }
