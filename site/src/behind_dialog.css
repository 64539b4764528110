.behind-dialog { width: 32rem; overflow-wrap: anywhere }
.behind-dialog strong { white-space: nowrap }
.behind-dialog header { display: grid; grid-template-columns: 1fr auto; align-items: start; gap: 1rem }
