@import "stet/look";

@palette { color: #b9801c; gray: cool; buttons: ink }

:root {
  --font-heading: "Iowan Old Style", "Palatino Linotype", Palatino, Georgia, "Liberation Serif", serif;
  --card: light-dark(#ffffff, #121932);
  --secondary: light-dark(#f0ebdf, #252e52);
  --night: #0c1226;
  --night-line: #ffffff1f;
  --night-text: #b4bcd6;
  --glide: 0.9s cubic-bezier(0.333, 0, 0.667, 1);
}

@media (prefers-reduced-motion: reduce) {
  :root { --glide: 0s }
}

html, body { background: light-dark(#f7f3ea, #070a16) }
body:empty::before { content: "Inventing three years of records…"; display: block; padding: 2rem }
main.flow { max-width: 88rem }
h1 { font-size: clamp(1.6rem, 3vw, 2.2rem) }
section h2 { font: 600 1.6rem/1.2 var(--font-heading) }
main.flow > section { border-top: 0 }
hgroup p { max-width: 60rem }
[id] { scroll-margin-top: 1rem }

/* An element with a service's class gives that service's color to everything in it. */
.elevator { --tint: light-dark(#a56a00, #ffc24d) }
.dining { --tint: light-dark(#c8405f, #ff6f91) }
.laundry { --tint: light-dark(#0b8582, #3fd6d0) }
