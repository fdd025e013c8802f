@import "stet/look";

@palette { color: #b8402f; gray: warm }

main { height: 100dvh }
#sky { display: block; width: 100%; height: 100% }
