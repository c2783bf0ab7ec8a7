.entry { display: grid; grid-template-columns: 1.15fr 1fr; gap: .4rem }
input { width: 100%; min-width: 0 }
