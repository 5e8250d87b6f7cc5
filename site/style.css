@import "stet/look";
@palette { color: #1d5f7a; gray: warm }

:root {
  --radius: 10px;
  --font-size: 14px;
  --font-heading: Georgia, "Liberation Serif", serif;
  --letters: Menlo, Consolas, "DejaVu Sans Mono", monospace;
  --ink: #1f2438;
  --chalk: #fffcf2;
}

html, body { margin: 0; height: 100%; overflow: hidden; background: #174a63; }
canvas { position: fixed; inset: 0; width: 100%; height: 100%; touch-action: none; }
.no-gpu { position: fixed; top: 45%; left: 50%; translate: -50%; }
