<g id="flag" transform="rotate(72)">
<path d="M-4.5-37.8v6q4.5 3 9 0v-6z" fill="#2b2233"/>
<path d="M-.8-32v-60h1.6v60z" fill="#fff"/>
<path d="M.8-92q10 4 21 7-11 3-21 8z" fill="#ffd83d"/>
</g>
<g id="caddie" transform="rotate(208)">
<g fill="none">
<path d="M14-66l-1-13M17-66l2-16" stroke-width="1.2"/>
<path d="M-5-53l-1 12M1-53l1 12" stroke-width="5"/>
</g>
<path d="M9-79h5v-3h-4zM18-81l6-1v-3h-6z" fill="#dfe3ea"/>
<path d="M10-37l2-31 9 1-3 33z" fill="#a8552b"/>
<path d="M-9-37v-4h6l2 3zM0-38v-3.5h5l3 4.5z" fill="#2b2233"/>
<path d="M-10-51q-1-24 8-25 9 1 8 25z" fill="#fff"/>
<path d="M-1-70l6 8 7-2" fill="none" stroke-width="1.2"/>
<circle cx="-2" cy="-83" r="8" fill="#9a6340"/>
<path d="M-10-85q0-8 8-8t10 6l4 2z" fill="#59607a"/>
<circle cx="2.5" cy="-82" r="0.6" fill="#2b2233"/>
</g>
