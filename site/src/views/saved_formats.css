.stack { --gap: 0.6rem }
p { margin: 0 }

.saved, form { display: flex; flex-flow: row nowrap; align-items: center; gap: 0.4rem }
.saved span, input { flex: 1; min-width: 0; overflow-wrap: anywhere }
