<g fill="none">
<path d="M-17-53L1-57-11-41" stroke-width="9.6"/><path d="M-17-53L1-57-11-41" stroke="#d3946a" stroke-width="8"/>
<path d="M-18-52L6-54-3-42" stroke-width="9.6"/><path d="M-18-52L6-54-3-42" stroke="#e9ac80" stroke-width="8"/>
</g>
<path d="M-16-35.5l-.5-5.5 7-2 5 5zM-8-38v-5.5h8l7 4v2z" fill="#fff"/>
<path d="M-23-59Q-21-77-5-84 4-82 4-75-6-68-9-58z" fill="#1f9fb0"/>
<path d="M-23-61Q-29-50-21-46L-4-48-2-60-9-61z" fill="#fff"/>
<g fill="none">
<path d="M13-66L19-35" stroke-width="2.4"/><path d="M14.5-58L19-35" stroke="#dfe3ea" stroke-width="1"/>
<path d="M-3-75L3-65 13-63" stroke-width="6.6"/><path d="M-3-75L3-65 13-63" stroke="#e9ac80" stroke-width="5"/>
<path d="M-4-76L-1-71" stroke-width="8.6"/><path d="M-4-76L-1-71" stroke="#1f9fb0" stroke-width="7"/>
</g>
<circle cx="13.5" cy="-63" r="3.2" fill="#e9ac80"/>
<path d="M17.5-37.5l4 2-1.5 3-4-2z" fill="#dfe3ea"/>
