.desk {
  grid-area: stories;
  padding: 0.5rem 1rem 1.5rem;
  overflow-y: auto;

  [role=tabpanel] { padding-top: 0.9rem }
  p { margin: 0; font-size: 0.9rem }
  textarea { min-height: 9rem; max-height: 14rem; font: 1.05rem/1.3 var(--serif) }
}

.editor { --gap: 0.7rem }

.ranking {
  counter-reset: rank;

  li { counter-increment: rank }
  .pin { flex: none; color: var(--muted-foreground) }
  .pin[aria-pressed=true] { background: var(--pin); color: white }
}

.summary {
  flex: 1;
  display: grid;
  grid-template-columns: 1.5rem minmax(0, 1fr);
  align-items: baseline;
  text-align: start;

  &::before { content: counter(rank); grid-row: span 2; font: italic 700 1.2rem/1 var(--serif); color: var(--brass) }
  small { grid-column: 2 }
  &:hover strong { text-decoration: underline }
  strong { font: 700 1.1rem/1.15 var(--serif); overflow-wrap: anywhere }
}

.starters button { flex: 1 }

.paste {
  width: min(40rem, 100vw - 2rem);
  max-width: none;

  textarea { min-height: 13rem; max-height: 40dvh }
}

.replace {
  width: min(30rem, 100vw - 2rem);
  max-width: none;

  p { overflow-wrap: anywhere }
}

.found {
  margin: 0;
  overflow-wrap: anywhere;

  &:empty { display: none }
}

.picker {
  display: grid;
  grid-template-columns: repeat(5, minmax(0, 1fr));
  gap: 0.35rem;

  .title, .photo { grid-column: 1 / -1 }
  .title { font-size: 0.93rem; font-weight: 500 }
  button { height: auto }
  .thumbnail { padding: 0; overflow: hidden; background: #f6f0df }
  .thumbnail img { display: block; width: 100%; mix-blend-mode: multiply }
  [aria-pressed=true] { box-shadow: 0 0 0 2px var(--card), 0 0 0 4px var(--brass) }
}

.emblems {
  grid-template-columns: repeat(7, minmax(0, 1fr));

  .small { grid-column: span 2 }
  .icon { width: auto; min-height: 2.3rem }
}

/* A greeting that has only a message goes by that. */
.greetings .summary strong { display: -webkit-box; -webkit-box-orient: vertical; -webkit-line-clamp: 2; overflow: hidden }

.choices {
  --gap: 0.7rem;
  margin-top: 1.25rem;
  padding-top: 1rem;
  border-top: 1px solid var(--border);

  h2 { margin: 0; font-size: 1rem }
  p { overflow-wrap: anywhere }
}
