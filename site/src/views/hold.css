.hold { display: grid; grid-template-columns: 1fr 2fr; align-items: center; gap: 4px; margin: 6px 0 0 }
.hold button { width: 100%; height: 28px }
