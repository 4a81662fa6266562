.picture { position: relative; background: #27335f; }
canvas { position: absolute; inset: 0; width: 100%; height: 100%; }

@media (prefers-reduced-motion: no-preference) {
  .glass { animation: appear 0.7s ease-out; }
}

@keyframes appear { from { opacity: 0; } }
