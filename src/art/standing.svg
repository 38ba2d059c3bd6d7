<g fill="none">
<path d="M-4-86L-5-63-9-42" stroke-width="9.6"/><path d="M-4-86L-5-63-9-42" stroke="#d3946a" stroke-width="8"/>
<path d="M4-86L8-64 6-42" stroke-width="9.6"/><path d="M4-86L8-64 6-42" stroke="#e9ac80" stroke-width="8"/>
</g>
<path d="M-14-35.5v-6l8-1.5 5 5zM1-38v-5.5h9l6 6-.5 2.5z" fill="#fff"/>
<path d="M-10-96Q-15-120-11-128 0-135 11-128 15-117 10-96z" fill="#1f9fb0"/>
<path d="M-10-97L-14-74Q0-70 14-74L10-97z" fill="#fff"/>
<g fill="none">
<path d="M-18-119L-52-160" stroke-width="2.4"/><path d="M-25-127.5L-52-160" stroke="#dfe3ea" stroke-width="1"/>
<path d="M2-123L-7-111-20-121" stroke-width="6.6"/><path d="M2-123L-7-111-20-121" stroke="#e9ac80" stroke-width="5"/>
<path d="M3-124L-1-119" stroke-width="8.6"/><path d="M3-124L-1-119" stroke="#1f9fb0" stroke-width="7"/>
</g>
<circle cx="-20" cy="-121" r="3.2" fill="#e9ac80"/>
<path d="M-51-158l-2-4 7-6q4 1 3 5z" fill="#dfe3ea"/>
