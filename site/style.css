@import "stet/look";
@import "./sheet.css";
@import "./newsroom.css";
@import "./dials.css";
@import "./desk.css";
@import "./proofs.css";
@import "./narrow.css";
@import "./print.css";

@palette { color: #d9a441; gray: warm }

:root {
  --radius: 5px;
  --font-size: 15px;
  --brass: #d9a441;
  --pin: #c0352a;
  --serif: "Times New Roman", "Liberation Serif", Tinos, Times, serif;
}
