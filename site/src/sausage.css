.pork { --skin: #f2a995; --edge: url(#pork-edge); }
.spicy { --skin: url(#spicy-skin); --edge: url(#spicy-edge); --marks: #ffd45e; }
.herb { --skin: #a9c25d; --edge: url(#herb-edge); --marks: url(#herb-marks); }
.pudding { --skin: url(#pudding-skin); --edge: url(#pudding-edge); --marks: #f6e7d4; }

.paints { position: absolute; width: 0; height: 0; }
#pork-edge stop { stop-color: #a85a4b; }
#spicy-skin stop { stop-color: #d7301f; }
#spicy-edge stop { stop-color: #7d140b; }
#herb-edge stop { stop-color: #55701f; }
#herb-marks stop { stop-color: #35560f; }
#pudding-skin stop { stop-color: #3d2630; }
#pudding-edge stop { stop-color: #1c0e14; }

path { fill: none; stroke-linecap: round; stroke-linejoin: round; }
.twist { stroke: var(--edge); stroke-width: 4; }
.skin { fill: var(--skin); stroke: var(--edge); stroke-width: 2.5; }
.shine { stroke: #fff; stroke-width: 3; opacity: 0.45; }
.marks { stroke: var(--marks); stroke-width: 3; }
.pudding .marks { stroke-width: 5; }

.posed { transition: transform var(--glide, 0.28s) cubic-bezier(0.3, 0.9, 0.4, 1.05); }
