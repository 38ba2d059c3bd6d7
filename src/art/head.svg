<path d="M-10-7c-8-5-15 1-14 9 0 5-2 8-5 10 9 2 14-4 15-12z" fill="#6b3420"/>
<circle r="13" fill="#e9ac80"/>
<path d="M9-9.4A13 13 0 1 0-8 10.2Q-2 6-2-3z" fill="#6b3420"/>
<circle cx="-2" cy="2" r="2.4" fill="#e9ac80" stroke-width="0.5"/>
<g stroke="none"><circle cx="7.5" cy="0.5" r="1.3" fill="#2b2233"/><circle cx="4.5" cy="5.5" r="2.3" fill="#e58a70"/></g>
<path d="M7.5 7.6l3-.6" fill="none" stroke-width="0.7"/>
