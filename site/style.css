@import "stet/look";

@palette { color: #1f5c54; gray: warm }

:root {
  --font-heading: "Iowan Old Style", "Palatino Linotype", Palatino, Georgia, serif;
  --background: light-dark(#faf6ee, #171614);
  --missed: light-dark(#b4441a, #f59a6b);

  /* The drawings keep their own colors in the dark, as a real room would. */
  --ink: #26231e;
  --tag: #fffaf0;
  --paper-ground: #1f5c54;
  --paper-leaf: #7fb08f;
  --paper-bloom: #f2a98c;
  --paper-bud: #f4e6c3;
  --picked: #ffd23f;
  --plumb: #22b8ff;
  --sliver: #f0483e;
}

h1, h2, h3, h4, p { margin: 0 }
h1, h2 { font-family: var(--font-heading) }
h2 { font-size: 1.4rem }

/* Each fate of the paper has one color, wherever it's drawn. */
.fate-on_wall { --fate: #2f7d72 }
.fate-cut_away { --fate: #d9607c }
.fate-trim { --fate: #5b9bd5 }
.fate-spoiled { --fate: #7d5a3c }
.fate-lead_in { --fate: #a487d0 }
.fate-matching { --fate: #eeb440 }
.fate-short_end { --fate: #e07b45 }
.fate-spare { --fate: #bdb6a6 }

.swatch {
  display: inline-block;
  flex: none;
  width: 0.8em;
  height: 0.8em;
  border-radius: 0.2em;
  background: var(--fate);
}

/* The number on a piece, which looks the same on the wall and on the roll. */
.tag {
  padding: 0 0.35em;
  border-radius: 0.35em;
  background: var(--tag);
  color: var(--ink);
  font-weight: 650;
  line-height: 1.45;
  white-space: nowrap;
}

.note { color: var(--muted-foreground); font-size: 0.875rem }
.papered { fill: url(#motif) }

.fields { display: grid; grid-template-columns: 1fr 1fr; gap: 0.5rem 0.6rem }

section > header, section > footer { display: flex; flex-wrap: wrap; align-items: center; justify-content: space-between; gap: 0.4rem 1rem }

@media print {
  :root { --background: white; print-color-adjust: exact }
  h2, section > header { break-after: avoid }
}
