.name { width: 100%; font-weight: 600 }
label { font-size: 0.9rem; font-weight: 400 }
