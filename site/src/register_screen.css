.table-registers { display: grid; gap: 1rem; align-items: start; grid-template-columns: repeat(auto-fill, minmax(min(100%, 26rem), 1fr)) }
.table-register li { flex-wrap: nowrap }
.table-register li > .marks { display: flex; flex: none; flex-direction: row; gap: .35rem }
.table-register .flag { display: flex; align-items: end; height: 1.75rem }
.marks button { min-height: 2.75rem }
.marks .present[aria-pressed=true] { background: var(--heard); border-color: var(--heard); color: var(--background) }
.marks .absent[aria-pressed=true] { background: var(--missed); border-color: var(--missed); color: var(--background) }
