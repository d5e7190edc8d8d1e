@import "stet/look";

@palette { color: #6dffb0 }

body { margin: 0; background: #15122b }

main { display: grid; height: 100dvh }

.stage { position: relative; overflow: hidden }
.stage canvas { position: absolute; inset: 0; width: 100%; height: 100% }
