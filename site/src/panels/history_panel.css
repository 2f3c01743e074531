.history { flex: 1; min-height: 19rem }

.key { margin: 0; font-size: 0.75rem }
.history:has(.key) { min-height: 20.75rem }
.history:has(.key + .key) { min-height: 22.5rem }
