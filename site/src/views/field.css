label { gap: 0.2rem; font-size: 0.8rem }
input { width: 100%; font-size: 0.95rem }
small { display: block; margin-top: 0.2rem; font-size: 0.78rem; line-height: 1.25 }
.wide-field { grid-column: span 2 }
