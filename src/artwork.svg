<defs>
<!-- Each picture fits a cell of 60 by 60 whose center is the origin. -->
<g id="tree" stroke="#17402a" stroke-width="1.4" stroke-linejoin="round">
<path d="M-3 14h6v9h-6z" fill="#7a5230" stroke="#47301b"/>
<path d="M0-25 10-10H6L15 3H9l10 13h-38L-9 3h-6l9-13h-4z" fill="#2f7547"/>
<path d="M-1-20-6-12h4L-11 1h6l-9 13H-1z" fill="#4f9960" stroke="none"/>
</g>
<g id="tent" stroke="#5c2410" stroke-width="1.4" stroke-linejoin="round" stroke-linecap="round">
<path d="M-3-21 0-16l3-5" fill="none"/>
<path d="M0-16 20 19h-40z" fill="#ee8a35"/>
<path d="M0-16 20 19H0z" fill="#d66a22"/>
<path d="M0-3Q2 11 9 19H-9Q-2 11 0-3z" fill="#47200f"/>
</g>
</defs>
