.inspector { display: grid; gap: 0.45rem }
h3 { margin: 0.5rem 0 0 }
.barriers, .width { display: flex; align-items: center; justify-content: space-between; margin: 0; font-size: 0.9rem }
