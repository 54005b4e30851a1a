.board { fill: #f8ebcd; stroke: #c08a4a; stroke-width: 6; }
.guides { stroke: #c7a978; stroke-width: 1.5; opacity: 0.35; }
.hole { fill: #c7a978; }
.danger-zone { fill: var(--red); opacity: 0.11; }
.bite-line { stroke: var(--red); stroke-width: 3; stroke-dasharray: 13 9; }
.markings { transition: opacity 0.4s; }
.faded { opacity: 0; }
