.turntable { cursor: grab; touch-action: none; user-select: none }
.turntable:active { cursor: grabbing }
