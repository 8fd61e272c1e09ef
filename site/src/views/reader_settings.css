.segmented { display: flex; width: 100% }
.segmented button { flex: 1 }
.speeds { display: grid; grid-template-columns: 1fr 1fr; gap: 0.4rem }
