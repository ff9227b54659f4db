.place { overflow-wrap: anywhere }
.viewer { display: flex; align-items: center; justify-content: space-between; gap: .75rem; width: 100% }
.viewer button { flex: none; min-height: 2.75rem }
.viewer strong { overflow-wrap: anywhere }
.replay-marks { display: flex; flex-wrap: wrap; gap: .35rem; width: 100% }
.replay-marks button { flex: 1 1 14rem; height: auto; min-height: 2.75rem; padding-block: .35rem; text-align: start; white-space: normal }
.replay-marks .what { flex: 1; overflow-wrap: anywhere }
.replay-marks button[aria-pressed=true] { background: var(--heard); border-color: var(--heard); color: var(--background) }

/* A flag has to be readable before its replay begins. */
.replay-marks button:disabled { border: 1px dashed var(--input); background: none; color: var(--muted-foreground); opacity: 1 }
