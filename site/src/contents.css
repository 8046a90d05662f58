.contents { width: 58rem; max-width: calc(100vw - 1.5rem) }
.entries { display: grid; grid-template-columns: repeat(auto-fill, minmax(min(12rem, 45%), 1fr)); gap: .5rem }

.entry {
  display: flex;
  flex-direction: column;
  align-items: center;
  justify-content: start;
  gap: .1rem;
  padding: .3rem .4rem .5rem;
  border-color: transparent;
  background: none;
  text-align: center;
}

.entry[aria-current] { border-color: var(--rule); background: #fffcf3 }
.entry svg { width: 100%; height: auto; aspect-ratio: 8 / 5 }

.standing { color: var(--faded-ink); font-size: .82rem }
.danced { color: var(--madder) }
