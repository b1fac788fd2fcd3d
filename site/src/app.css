.app { display: grid; grid-template-columns: minmax(0, 1fr); gap: 10px; padding: 10px 16px 16px; }
main { display: grid; grid-template-columns: minmax(0, 1fr); gap: 16px; }

@media screen and (width >= 900px) {
  .app { height: 100dvh; grid-template-rows: auto minmax(0, 1fr); }
  main { grid-template: minmax(0, 1fr) / minmax(0, 1fr) 380px; }
}
