svg { position: absolute; inset: 0; width: 100%; height: 100%; overflow: visible }

path { fill: none; vector-effect: non-scaling-stroke }

.cord { cursor: pointer }
.fades .cord { transition: opacity 0.2s }
.sheath { stroke: var(--false-alarm); stroke-opacity: 0.6 }
.core { stroke: var(--fraud); stroke-opacity: 0.85 }

.unplugged { opacity: 0.16 }
.lost { opacity: 1 }
.lost .core { stroke: var(--missed) }
.lost .sheath { stroke: var(--missed); stroke-opacity: 0.3 }

.dim { opacity: 0.07 }
.cord:hover { opacity: 1 }
.cord:hover .sheath { stroke-opacity: 1 }
