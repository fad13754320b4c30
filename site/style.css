@import "stet/look";
@import "./styles/layout.css";
@import "./styles/panel.css";
@import "./styles/scene.css";
@import "./styles/signs.css";
@import "./styles/graphs.css";
@import "./styles/survey.css";

@palette { color: #b8382b; gray: warm }

:root {
  --font-heading: "Iowan Old Style", "Palatino Linotype", Palatino, Georgia, serif;
  --paper: light-dark(#f5eddc, #1b1a1d);
  --sheet: light-dark(#fffbf2, #27252a);
  --rule: light-dark(#e2d6bd, #413d45);
  --water: light-dark(#166fb0, #6cbcf5);
  --piano: light-dark(#b8382b, #ff8f7e);
  --good: light-dark(#26733f, #7fd69a);
  --gold: light-dark(#d9930d, #f2c14e);
}
