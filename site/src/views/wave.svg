<svg xmlns="http://www.w3.org/2000/svg" viewBox="0 0 10 7"><path d="M-5 3.5q2.5 5 5 0t5 0 5 0 5 0" fill="none" stroke="#000" stroke-width="1.8"/></svg>
