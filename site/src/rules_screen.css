ol { display: grid; grid-template-columns: repeat(auto-fit, minmax(min(100%, 19rem), 1fr)); gap: 1rem; padding: 0; list-style: none; counter-reset: rule }
li { display: grid; align-content: start; gap: .5rem; margin: 0; counter-increment: rule }
li::before { content: counter(rule); font-size: 2rem; font-weight: 800; line-height: 1; color: var(--primary-text) }
