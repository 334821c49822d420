@import "stet/look";

@palette { color: #7a4a1e; gray: warm; buttons: ink }

:root {
  --font-heading: "Iowan Old Style", "Palatino Linotype", Palatino, Georgia, "Liberation Serif", serif;
  --radius: 8px;

  /* On a narrow screen the card covers the bottom of the page. This is the room that's kept for it,
     with the pencil's buttons and without them. */
  --card-room: 13rem;
  --card-room-without-pencil: 10rem;

  --desk: light-dark(#ebe0c8, #17130f);
  --paper: light-dark(#fcf7ea, #241e18);
  --ink: light-dark(#2b2118, #f1e6d0);
  --soft: light-dark(#6d5e4b, #b3a48c);
  --faint: light-dark(#d3c5a8, #4b4034);
  --wash: light-dark(#f2e6c6, #3a3022);
  --graphite: light-dark(#d6d4d0, #55534f);
  --tag: light-dark(#f3d489, #6a5018);
  --tag-edge: light-dark(#c99a2e, #a8822f);
  --wrong: light-dark(#c4271c, #ff8272);

  /* Each shape has a color, and none is red, which is kept for mistakes. */
  --fa: light-dark(#275a9c, #86b4f0);
  --sol: light-dark(#a05a08, #f0b35a);
  --la: light-dark(#2a7150, #7fcfa4);
  --mi: light-dark(#7b3a8c, #d6a2e6);
}

html, body { background: var(--desk); color: var(--ink) }

/* A card that grows can make the page scroll, and the scrollbar mustn't then shift the score. */
html { scrollbar-gutter: stable }

h2 { font-family: var(--font-heading) }
dialog { background: var(--paper); color: var(--ink) }

.book { max-width: 96rem; margin: 0 auto; padding: 0.75rem 1rem 1rem }
.book > main { display: grid; grid-template-columns: minmax(0, 1fr) 18.5rem; align-items: start; gap: 1rem }
.book aside { display: grid; gap: 0.9rem }
.book aside h2 { margin: 0; font-size: 1.1rem }

.masthead { display: flex; flex-wrap: wrap; align-items: center; gap: 0.5rem 1.25rem; margin-bottom: 0.75rem }
.masthead h1 { margin: 0; font-size: 1.55rem; letter-spacing: 0 }
.masthead .scale { --head-width: 1.75rem; display: flex; margin-right: auto }

.leaf {
  padding: 0.75rem 1rem 0.9rem;
  border-radius: 4px;
  background: var(--paper);
  box-shadow: 0 0 0 1px var(--faint), 0 10px 24px -14px rgb(40 25 5 / 0.6);
}

@media (max-width: 60rem) {
  .book { padding: 0.5rem 0.5rem var(--card-room) }
  .book > main { grid-template-columns: minmax(0, 1fr) }
  .leaf { padding-inline: 0.6rem }
}

@media (max-width: 40rem) {
  .masthead { gap: 0.25rem; margin-bottom: 0.5rem }
  .masthead h1 { width: 100%; font-size: 1.25rem }
  .masthead .scale { display: none }
  .masthead .segmented { margin-right: auto }
  .masthead > button span { position: absolute; width: 1px; overflow: hidden; clip-path: inset(50%); white-space: nowrap }
}

@media (prefers-reduced-motion: reduce) {
  *, ::before, ::after { animation: none !important; transition: none !important }
}
