.newsroom {
  display: grid;
  grid-template: "toolbar toolbar toolbar" auto "stories proofs dials" minmax(0, 1fr) / 22rem minmax(0, 1fr) 14.5rem;
  height: 100dvh;
  background: var(--card);
}

.toolbar {
  grid-area: toolbar;
  display: flex;
  align-items: center;
  gap: 0.35rem;
  padding: 0.5rem 1rem;
  border-bottom: 1px solid var(--border);

  h1 {
    margin: 0 auto 0 0;
    font: 1.7rem/1.2 "Front Page Blackletter", serif;
    letter-spacing: 0;
    white-space: nowrap;
  }
}
