.pork { --skin: #f2a995; --edge: #a85a4b; }
.spicy { --skin: #d7301f; --edge: #7d140b; --marks: #ffd45e; }
.herb { --skin: #a9c25d; --edge: #55701f; --marks: #35560f; }
.pudding { --skin: #3d2630; --edge: #1c0e14; --marks: #f6e7d4; }

path { fill: none; stroke-linecap: round; stroke-linejoin: round; }
.twist { stroke: var(--edge); stroke-width: 4; }
.skin { fill: var(--skin); stroke: var(--edge); stroke-width: 2.5; }
.shine { stroke: #fff; stroke-width: 3; opacity: 0.45; }
.marks { stroke: var(--marks); stroke-width: 3; }
.pudding .marks { stroke-width: 5; }

.posed { transition: transform var(--glide, 0.28s) cubic-bezier(0.3, 0.9, 0.4, 1.05); }
