@import "stet/look";

@palette { color: #3f9aa8 }

/* The page is the deep water under the island. picture/inks.stet has the first four colors too. */
:root:has(.dark), .dark {
  --deep: #0a222c;
  --ink: #f4efe2;
  --muted-foreground: #a9c3c6;
  --founders: #ff8a50;

  --background: var(--deep);
  --foreground: var(--ink);
  --card: #10303c;
  --card-foreground: var(--ink);
  --popover: #10303c;
  --popover-foreground: var(--ink);
  --muted: #153a47;
  --secondary: #1c4757;
  --secondary-foreground: var(--ink);
  --accent: #1a4352;
  --accent-foreground: var(--ink);
  --border: #22495a;
  --destructive: #ffa39a;
  --input: #7298a2;
  --primary: #e3c26b;
  --primary-hover: #f2d78f;
  --primary-foreground: var(--deep);
  --ring: #e3c26b;
  --primary-text: #e3c26b;

  --font-size: 15px;
  --font-heading: "Iowan Old Style", "Palatino Linotype", Palatino, Georgia, serif;
  --margin: max(1rem, 3vw, (100vw - 1240px) / 2);
}

h1, h2, h3 { font-family: var(--font-heading); font-weight: 500; letter-spacing: 0; }

.masthead {
  display: flex;
  flex-wrap: wrap;
  align-items: center;
  gap: 0.25rem 2rem;
  min-height: 3.5rem;
  padding: 0.4rem var(--margin);
}

.masthead h1 { font-size: 1.35rem; margin: 0; }
.masthead [role="tablist"] { width: auto; margin: 0; border: 0; box-shadow: none; }
.club-menu { margin-inline-start: auto; }
[role="tabpanel"] { display: block; margin: 0; padding: 0; }
.open-water {
  display: grid;
  place-content: center;
  justify-items: center;
  gap: 0.75rem;
  min-height: 70svh;
  background: linear-gradient(#1f5f6c, var(--deep));
}

.open-water h2 { font-size: 1.6rem; }

/* The marked days show the founders waning like a moon. */
.moon {
  display: inline-block;
  width: 12px;
  height: 12px;
  border: 2px solid var(--founders);
  border-radius: 50%;
  vertical-align: -1px;
}

.moon-founding { background: var(--founders); }
.moon-minority { background: linear-gradient(90deg, var(--founders) 50%, transparent 50%); }
.moon-today { background: #9ed27e; border-color: #9ed27e; }

@media (max-width: 860px) {
  .masthead { column-gap: 0.5rem; }
  .masthead h1 { font-size: 1.15rem; }
  .masthead [role="tablist"] { order: 1; width: 100%; }
  .club-menu .muted { display: none; }
}

.sheet {
  display: grid;
  grid-template-columns: minmax(0, 1fr);
  gap: 1rem;
  padding: 1.5rem var(--margin);
}

.sheet h2 { margin: 0; font-size: 1.6rem; overflow-wrap: anywhere; }
.sheet p { margin: 0; }
.prose { max-width: 52rem; }
