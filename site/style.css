@import "stet/look";

@palette { color: #1c6b63; gray: warm }

:root {
  --font-size: 14px;
  --font-heading: "Iowan Old Style", "Palatino Linotype", Palatino, Georgia, "Liberation Serif", serif;
  --paper: light-dark(#fbf8f1, #191b1b);
  --sea: #123f52;
  --crossing: light-dark(#c8372d, #ff8a75);
  --range: light-dark(#1c6b6338, #7fd6c940);
}

body { background: var(--paper) }

/* Anything that stands for a land takes that land's color from one of these classes. */
.land-0 { --land: #e58a5e }
.land-1 { --land: #dfb94f }
.land-2 { --land: #9db4c6 }
.land-3 { --land: #7fb863 }
.land-4 { --land: #d9779b }
.land-5 { --land: #b08e68 }
.land-6 { --land: #45b8a6 }
.land-7 { --land: #a08ae0 }
.land-8 { --land: #5fa2e8 }
.land-9 { --land: #c3cc52 }
.land-10 { --land: #d37fd6 }
.land-11 { --land: #e0655f }

dialog.roomy { width: 42rem }
