@import "stet/look";
@import "./sheet.css";

@palette { color: #a8281e; gray: warm }
