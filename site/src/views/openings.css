rect { vector-effect: non-scaling-stroke; stroke: #b9ae97 }
.casing { fill: #fbf7ec }
.panel { fill: #efe6d1 }
.handle { fill: #8a6d2f; stroke: none }
.pane { fill: #c5e2ee }

.misfit rect { fill-opacity: 0.3 }
.misfit .casing { stroke: #f0483e; stroke-width: 3; stroke-dasharray: 6 4 }

.opening { cursor: ew-resize }
