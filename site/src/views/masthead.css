.masthead {
  display: flex;
  flex-wrap: wrap;
  align-items: center;
  gap: 0.2rem 1.6rem;
  margin-bottom: 0.7rem;
}
h1 { margin: 0; color: var(--paper); font-size: 1.75rem; }
h2 { font-size: 1.5rem; }
.standing {
  display: flex;
  align-items: center;
  gap: 0.7rem;
  margin: 0;
  color: var(--muted-foreground);
  white-space: nowrap;
}
.standing b { color: var(--amber); }
progress { width: clamp(4rem, 10vw, 9rem); }
.tools { display: flex; margin-inline-start: auto; }
.leaflet { width: min(48rem, 94vw); max-width: none; }

@media (max-width: 58rem) {
  .masthead { justify-content: center; margin-bottom: 0.3rem; }
  .tools { margin: 0; }
}

@media (forced-colors: active) {
  progress { forced-color-adjust: none; }
}
