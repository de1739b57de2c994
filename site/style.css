@import "stet/look";

@palette { color: #d23c2e; gray: warm }

:root { --ink: #33262a; --asphalt: #3b3d46 }
main { background: var(--asphalt) }
