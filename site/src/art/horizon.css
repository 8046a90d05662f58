path { stroke-width: .6; stroke-linecap: round }

.sun { fill: #f7e2b0 }
.cloud { fill: #fffdf6; stroke: #d3c8b0 }
.far { fill: #e0e8df; stroke: #bcc8bd }
.near { fill: #dfe7cd; stroke: #bcc8a6 }
.hatching { stroke: #b4c2b0 }
.ibis { fill: none; stroke: #d97a68; stroke-width: 1.3 }
