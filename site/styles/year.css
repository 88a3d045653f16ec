.year {
  display: flex;
  flex-direction: column;
  gap: 6px;
  width: clamp(250px, 20vw, 330px);
  padding: 10px 12px 12px;
  border: 1px solid var(--border);
  border-radius: 12px;
  background: var(--paper);
  font-size: 11px;
  user-select: none;
}
.year h2 { margin: 0; font: 700 17px var(--font-heading); }

.legend { display: flex; gap: 12px; margin: 0 0 4px; color: var(--muted-foreground); }
.legend i { display: inline-block; width: 9px; height: 9px; margin-right: 4px; }

.year i { border-radius: 2px; }
.year .full { background: light-dark(#e9e5dd, #33312c); }
.year .one-free { background: light-dark(#a9dfba, #2a6742); }
.year .more-free { background: light-dark(#55b47b, #4cae75); }
.year .over { background: light-dark(#a3170d, #ff9187); border-radius: 50%; }

.year-rooms, .week {
  display: grid;
  grid-auto-flow: column;
  grid-auto-columns: minmax(0, 1fr);
  gap: 6px;
  padding: 0 2px 0 26px;
}
.year-rooms { text-align: center; }
.year-rooms b {
  display: block;
  margin-inline: -3px;
  overflow: hidden;
  color: var(--room);
  font-size: 10px;
  text-overflow: ellipsis;
  white-space: nowrap;
}
.year-rooms div > span { font-size: 9px; color: var(--muted-foreground); }
.year-rooms div > span, .week > span {
  display: grid;
  grid-template-columns: repeat(5, minmax(0, 1fr));
  gap: 1px;
}

/* The pointer's height is turned into a week, so every week has to be equally tall. */
.weeks { display: grid; flex: 1; grid-auto-rows: minmax(0, 1fr); min-height: 0; cursor: ns-resize; }
.week { position: relative; padding-top: 1px; border-radius: 3px; }
.week.begins-month { padding-top: 3px; }
.week small {
  position: absolute;
  top: 1px;
  left: 2px;
  font-size: 10px;
  line-height: 1;
  color: var(--muted-foreground);
}
.week:hover { z-index: 1; outline: 1px solid var(--muted-foreground); }
.week.is-shown { z-index: 1; outline: 2px solid var(--primary); }
