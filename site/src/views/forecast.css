p { margin: 0; }
small { color: #a9c2bd; font-size: 0.72rem; }

/* This keeps its height, so that choosing a parent moves nothing. */
.twin { display: grid; align-content: center; min-height: 1.9rem; line-height: 1.2; }
.twin p { font-size: 0.82rem; }
.twin b { color: var(--amber); }
