.catch-up { width: 34rem }
.store-weeks { max-height: 19rem; overflow-y: auto }
.store-weeks li { flex-wrap: wrap }
.store-weeks label { flex: 1 1 8rem; display: flex; align-items: center; gap: .75rem; overflow-wrap: anywhere }
.store-weeks label span { display: grid }
.store-weeks select { flex: 1 0 16rem; width: auto }
