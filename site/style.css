@import "stet/look";
@import "./src/picture/drawing.css";

@palette { color: #6d5bd0 }

:root { --ink: #2b2140 }
