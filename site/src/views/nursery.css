.nursery {
  display: grid;
  gap: 0.45rem;
  padding: 0.5rem 0.9rem 0.65rem;
  line-height: 1.2;
  border: 1px solid #2b4c48;
  border-radius: 12px;
  background:
    repeating-radial-gradient(ellipse at 88% 0, #0000 0 26px, #ffffff07 27px 28px),
    linear-gradient(#173431, #112224);
}
header {
  display: flex;
  flex-wrap: wrap;
  justify-content: space-between;
  align-items: baseline;
  gap: 0 1rem;
}
h2 { margin: 0; color: var(--paper); font-size: 1.25rem; }
.pair { margin: 0; color: #a9c2bd; font: 1.1rem var(--font-heading); }
.link { font: inherit; }

.water { display: grid; grid-template-columns: 1fr 1fr; gap: 1.4rem; }
label { gap: 0; margin: 0; }
label b { color: var(--amber); }
input { width: 100%; margin: 0; }
small { display: flex; justify-content: space-between; color: #a9c2bd; font-size: 0.72rem; }

.actions { display: flex; gap: 0.6rem; }
.primary { flex: 1; }
