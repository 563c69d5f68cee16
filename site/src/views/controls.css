.name { width: 100%; font-weight: 600 }
