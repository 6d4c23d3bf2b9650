#dark-room { background: radial-gradient(circle at 50% 48%, #08111b, #020305 70%) }

.switches { display: flex; gap: 18px; padding-inline: 4px }
.switches label { display: flex; gap: 8px; align-items: center; font-size: 0.875rem; white-space: nowrap }
