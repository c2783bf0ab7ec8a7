li { flex-wrap: wrap }
.times { flex: 1 1 11rem }
[aria-current="true"] .times { font-weight: 700 }
h2 { outline: none }
