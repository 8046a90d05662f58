path, rect { vector-effect: non-scaling-stroke }

.wash { fill: #e9ecd3 }
.lawn { fill: #d9e2bf }
.water { fill: #bfdcdc; stroke: #bfdcdc }
.curb { fill: none; stroke: #9b8d72; stroke-width: 3; stroke-linejoin: round }
.paving { fill: #fcf6e6; stroke: #e3d7bb; stroke-width: 1 }
