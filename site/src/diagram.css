svg {
  grid-area: picture;
  width: 3rem;
  height: 3rem;
  fill: none;
  stroke-linecap: round;
  stroke-linejoin: round;
}

.body { fill: #e9e2d2; stroke: currentColor; stroke-width: 1.75; }
.detail { stroke: currentColor; stroke-width: 2.25; }
.fingers { stroke: #cf6f48; stroke-width: 4.75; }
