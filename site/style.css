@import "stet/look";
@import "./sheet.css";
@import "./dials.css";
@import "./desk.css";

@palette { color: #d9a441; gray: warm }

:root {
  --radius: 5px;
  --font-size: 15px;
  --brass: #d9a441;
  --serif: "Times New Roman", "Liberation Serif", Tinos, Times, serif;
}

.newsroom {
  display: grid;
  grid-template: "toolbar toolbar toolbar" auto "stories proofs dials" minmax(0, 1fr) / 22rem minmax(0, 1fr) 14.5rem;
  height: 100dvh;
  background: var(--card);
}

.toolbar {
  grid-area: toolbar;
  display: flex;
  align-items: center;
  gap: 0.35rem;
  padding: 0.5rem 1rem;
  border-bottom: 1px solid var(--border);

  h1 {
    margin: 0 auto 0 0;
    font: 1.7rem/1.2 "Front Page Blackletter", serif;
    letter-spacing: 0;
    white-space: nowrap;
  }
}

.proofs {
  grid-area: proofs;
  overflow-y: auto;
  padding: 1.25rem 1.75rem 2rem;
  background: radial-gradient(ellipse at 50% 20%, #3d4a41, #1b221e 85%);
}

.sheet {
  max-width: 62rem;
  margin: 0 auto 1.5rem;
  box-shadow: 0 1px 2px #0008, 0 14px 40px #0009;
}
