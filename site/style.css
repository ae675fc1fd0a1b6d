@import "stet/look";
@import "./styles/marks.css";
@import "./styles/panel.css";
@import "./styles/sheet.css";
@import "./styles/start.css";
@import "./styles/workspace.css";
@import "./styles/phone.css";

@palette { color: #2456b3; gray: warm; buttons: ink }

:root {
  --radius: 6px;
  --serif: Charter, "Bitstream Charter", "Iowan Old Style", Georgia, "Liberation Serif", serif;
  --desk: light-dark(#f4f1ea, #171614);
  --paper: light-dark(#fffefb, #201f1c);
  --rule: light-dark(#dcd7cb, #3a3833);
}

body { background: var(--desk) }

button:where(:not(.primary, .ghost, .plain, .link, .danger, [role="tab"], th *)) {
  background: var(--paper);
  box-shadow: inset 0 0 0 1px var(--rule);

  &:hover { background: var(--accent) }
}

.app.drop-zone {
  display: flex;
  gap: 0;
  padding: 0;
  border: 0;
  background: none;
  flex-direction: column;
  min-height: 100dvh;
}

.masthead {
  display: flex;
  align-items: center;
  gap: 0.25rem;
  min-height: 3.25rem;
  padding: 0 1.25rem;
  border-bottom: 3px double var(--foreground);
}

.masthead .brand {
  display: flex;
  align-items: center;
  gap: 0.5rem;
  margin-inline-end: auto;
  font: 700 1.2rem var(--serif);
  white-space: nowrap;
}
