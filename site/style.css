@import "stet/look";
@import "./styles/frame.css";
@import "./styles/table.css";
@import "./styles/year.css";
@import "./styles/dialogs.css";
@import "./styles/narrow.css";

@palette { color: #3d4fa8; gray: warm }

:root {
  --font-size: 14px;
  --font-heading: ui-serif, Georgia, serif;
  --radius: 8px;
  --spacing: 3.5px;

  --desk: light-dark(#f6f2ea, #141311);
  --paper: light-dark(#fff, #1e1d1a);

  /* Green and red only ever mean a spare place and an overflow, so no room has either. */
  --free: light-dark(#14693a, #7fdca4);
  --free-tint: light-dark(#c9ecd3, #1d4a2f);
  --over: light-dark(#bf2a1f, #ff9187);
  --over-tint: light-dark(#fde4e0, #4d1f1b);
  --room: light-dark(#726a5d, #a8a092);
}

/* src/room_colors.stet lists these classes. Whatever isn't in a room keeps the gray above. */
.room-0 { --room: light-dark(#a86508, #e9b25c); }
.room-1 { --room: light-dark(#1f74a8, #74bbe8); }
.room-2 { --room: light-dark(#7b52b8, #b99cec); }
.room-3 { --room: light-dark(#b0447f, #eb94c2); }
.room-4 { --room: light-dark(#4856c4, #9ea8f5); }
.room-5 { --room: light-dark(#86604a, #cfa88f); }
