.casement { display: grid; grid-template-columns: repeat(3, minmax(0, 1fr)); }
.glazing { position: relative; background: #3a2411; }
