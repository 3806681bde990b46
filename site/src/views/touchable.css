.figure, .target { cursor: pointer; -webkit-tap-highlight-color: transparent; }

.target { fill: none; stroke: transparent; stroke-width: 7; pointer-events: stroke; }
.target[data-touch="jaw"] { stroke-width: 17; }
.target.narrow { stroke-width: 1.6; }
.solid { pointer-events: all; }

@media (hover: hover) {
  .target:not(.followed):hover { stroke: #ffd54a99; }
}
