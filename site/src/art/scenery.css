.scenery { stroke: #7d705c; stroke-width: .7; stroke-linejoin: round; stroke-linecap: round }

.tint-0 { --wall: #f2cfc4; --roof: #d5d8d2; --crown: #b6cc9f }
.tint-1 { --wall: #f5e3ad; --roof: #e2b8a3; --crown: #f0c9cf }
.tint-2 { --wall: #c9e0dc; --roof: #e8cdb0; --crown: #a9c4a0 }
.tint-3 { --wall: #dcd2e6; --roof: #c9d5d3; --crown: #efdf9f }
.tint-4 { --wall: #f7ecd8; --roof: #dfb0a0; --crown: #c0d2a0 }

.wall { fill: var(--wall) }
.roof { fill: var(--roof) }
.crown { fill: var(--crown) }
.shade { fill: #5b4a3a1c }
.shadow { fill: #55643a22; stroke: none }
.fine { fill: none; stroke-width: .45; opacity: .7 }
.white { fill: #fffcf2 }
.door { fill: #a6b3ab }
.wood { fill: #d9c19b }
.frond { fill: #a3c197 }
.fruit { fill: #f0bd6e }
.awning { fill: #e6a99b }
.stone { fill: #ece4d2 }
.pool { fill: #b4d9dc }
.ripples { fill: none; stroke: #6ba3ad; stroke-width: 1 }
.grass { fill: none; stroke: #9bad7f }
.welcome, .arch { fill: #5f9a72; stroke: #39634a }
.star { fill: #fffcf2; stroke: none }
.garland-0 .blossom { fill: #dd5a48 }
.garland-1 .blossom { fill: #f0bc3c }
