.petal { animation: settle 1.2s ease-out backwards }
.shade-0 { fill: #efc04f }
.shade-1 { fill: #eb9fae }
.shade-2 { fill: #e58a6c }

@keyframes settle { from { opacity: 0; transform: translate(14px, -10px) rotate(140deg) scale(2) } }

@media (prefers-reduced-motion: reduce) { .petal { animation: none } }
