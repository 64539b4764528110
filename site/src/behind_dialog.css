.behind-dialog { width: 32rem; overflow-wrap: anywhere }
.behind-dialog strong { white-space: nowrap }
