@import "stet/look";

@palette { color: #c8502e; gray: warm }

:root {
  --font-heading: "Iowan Old Style", "Palatino Linotype", Palatino, Georgia, serif;
  --radius: 10px;
}

main {
  min-height: 100dvh;
  padding: 0.75rem 1.25rem 2rem;
  background: light-dark(#f7f0df, #12162b);
}

#field {
  display: block;
  width: 100%;
  aspect-ratio: 344 / 244;
  border-radius: 14px;
}
