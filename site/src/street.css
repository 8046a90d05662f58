.street { display: block; width: 100%; height: 100%; user-select: none; touch-action: manipulation }

.troupe { transition: opacity .3s }
.offstage { opacity: 0; transition-delay: .35s }
.shadow { fill: #5b4a3a26 }
.trail { fill: none; stroke: var(--madder); stroke-width: 3; stroke-dasharray: .1 9; stroke-linecap: round; opacity: .4 }

.next { cursor: pointer; stroke: var(--madder) }
.next circle { fill: var(--paper) }
.next path { fill: none; stroke-width: 1.5; stroke-linecap: round; stroke-linejoin: round }
.target { fill: transparent; stroke-dasharray: 4 3; transition: fill .2s }
.next:hover .target { fill: #9c3d2e1f }
.hinted .target { fill: #9c3d2e33; stroke-dasharray: none }
.hinted circle { fill: var(--madder) }
.hinted path { stroke: var(--paper) }
