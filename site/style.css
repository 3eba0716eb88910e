@import "stet/look";

@palette { color: #c8321f; gray: warm }

main { position: fixed; inset: 0; overflow: hidden; background: #232544 }

#sky { position: absolute; inset: 0; width: 100%; height: 100%; touch-action: none }
