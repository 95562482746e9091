/* Most pictures come so quickly that this would only flicker, so it waits before it shows. */
.developing { animation: appear 0.2s 0.5s backwards; }
@keyframes appear { from { opacity: 0; } }
