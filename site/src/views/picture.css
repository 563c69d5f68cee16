.picture { position: relative; overflow: hidden; background: #cfe6f3; cursor: grab; touch-action: none; user-select: none }
.picture:active { cursor: grabbing }
canvas, svg { position: absolute; inset: 0; width: 100%; height: 100%; object-fit: cover }
