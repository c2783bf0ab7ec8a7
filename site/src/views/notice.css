li { flex-wrap: wrap }
.times { flex: 1 1 11rem }
.buttons { display: flex; gap: .35rem }
[aria-current="true"] .times { font-weight: 700 }
h2 { outline: none }
