@import "stet/look";
@palette { color: #e9a23b; gray: warm }

:root { --radius: 12px; --font-heading: "Iowan Old Style", Palatino, Georgia, serif; }
html, body { margin: 0; height: 100%; overflow: hidden; background: #060b0d; }
canvas { position: fixed; inset: 0; width: 100%; height: 100%; touch-action: none; }

header { position: fixed; top: 1rem; left: 1.25rem; pointer-events: none; }
h1 { margin: 0; font-size: 1.4rem; font-weight: 500; color: #fbeed6; }

.no-gpu { position: fixed; inset: 45% 0 auto; text-align: center; }
