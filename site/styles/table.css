.roster {
  flex: 1;
  min-height: 0;
  margin: 0;
  padding: 0;
  overflow: auto;
  /* The cursor has to clear both the column headers and a room's heading. */
  scroll-padding-top: 108px;
  font-variant-numeric: tabular-nums;
}

.roster table { width: 100%; font-size: 13px; outline: none; }
.roster :is(th, td) { padding: 0 8px; }
.roster tr > :first-child { padding-left: 14px; }

.roster thead th { z-index: 3; height: 40px; background: var(--paper); }
.roster th.weekday {
  width: 54px;
  padding: 0;
  text-align: center;
  line-height: 1.2;
  color: var(--foreground);
}
.roster th.weekday small {
  display: block;
  font-size: 11px;
  font-weight: 400;
  color: var(--muted-foreground);
}
.roster th.is-shown { box-shadow: inset 0 -3px var(--primary); }

/* Headings are all one height, so that each covers the last as it sticks to the top. */
.roster .heading { position: sticky; top: 40px; z-index: 2; }
.roster .heading > * {
  height: 64px;
  border-block: 0;
  background: color-mix(in srgb, var(--room) 11%, var(--paper));
  box-shadow: none;
}
.roster .heading > th { position: static; box-shadow: inset 4px 0 var(--room); font-weight: 400; }
.roster .heading > th > div { display: flex; align-items: center; gap: 12px; }
.roster .heading > td { padding: 0 1px; }
.roster table:focus .has-cursor { outline: 2px solid var(--primary); outline-offset: -2px; }

.fold { display: flex; align-items: center; gap: 4px; color: var(--room); opacity: 1; }
.fold strong { font: 700 17px var(--font-heading); color: var(--foreground); }
.fold[aria-expanded="false"] svg { rotate: -90deg; }
.fold:disabled svg { visibility: hidden; }
.about { overflow: hidden; text-overflow: ellipsis; color: var(--muted-foreground); }

.figures {
  display: grid;
  grid-template-columns: 1fr;
  gap: 0;
  width: 100%;
  padding: 2px;
  text-align: center;
  font-size: 12px;
  line-height: 18px;
}
.figures.key { width: auto; margin-left: auto; text-align: right; color: var(--muted-foreground); }
.figures .heads { font-size: 14px; font-weight: 700; }
.figures .spare { border-radius: 9px; color: var(--muted-foreground); }
.is-open .spare { background: var(--free-tint); color: var(--free); font-weight: 700; }
.is-over .spare { background: var(--over); color: var(--paper); font-weight: 700; }

/* Children */
.roster .child { --row-background: var(--paper); }
.roster .child:is(:hover, :has(.is-current)) {
  --row-background: color-mix(in srgb, var(--room) 6%, var(--paper));
}
.roster .child > * {
  height: 26px;
  border-color: color-mix(in srgb, var(--border) 55%, transparent);
}
.named { display: flex; align-items: center; gap: 5px; }
.name { overflow: hidden; text-overflow: ellipsis; font-weight: 600; }
.has-plan { display: flex; flex: none; color: var(--primary-text); }
.room-name { color: var(--room); font-weight: 600; }
.move.is-soon { font-weight: 700; }
.move small { font-size: 10.5px; font-weight: 400; color: var(--muted-foreground); }
.move svg { width: 13px; height: 13px; margin-left: 4px; color: var(--primary-text); }

.mark {
  display: block;
  width: 30px;
  height: 14px;
  margin: auto;
  border: 1.5px solid color-mix(in srgb, var(--room) 70%, transparent);
  border-radius: 7px;
  color: var(--paper);
  font-size: 10px;
  font-weight: 700;
  line-height: 14px;
  text-align: center;
}
.mark.counted { border: 0; background: color-mix(in srgb, var(--room) 62%, var(--paper)); }
.mark.counted:has(span) { background: var(--room); }
.mark.absent {
  border: 0;
  background: radial-gradient(circle, var(--border) 2px, transparent 2.5px);
}
.roster .no-rows td { height: 32px; color: var(--muted-foreground); white-space: normal; }
.toggle { margin-inline: -8px; padding-block: 5px; cursor: pointer; }
.toggle:hover .mark { outline: 2px solid color-mix(in srgb, var(--room) 35%, transparent); }

/* A selected opening */
button.figures { border-radius: 8px; cursor: pointer; }
button.figures:hover { background: var(--paper); }
button.figures[aria-pressed="true"] {
  background: var(--primary);
  color: var(--primary-foreground);
}
button.figures[aria-pressed="true"]:not(.is-open, .is-over) .spare { color: inherit; }
.opening { display: grid; margin-right: auto; }
.opening b { color: var(--foreground); }

/* A row's own button shows under the pointer, or when the child fits the selected opening. */
.roster td:has(.row-step) { position: relative; padding-right: 0; }
.row-step {
  position: absolute;
  inset: 3px 4px 3px auto;
  display: none;
  padding: 0 8px;
  border: 1px solid var(--input);
  border-radius: 10px;
  background: var(--paper);
  font-size: 11px;
  font-weight: 600;
}
.row-step.is-offered {
  display: block;
  border: 0;
  background: var(--primary);
  color: var(--primary-foreground);
}
@media (hover: hover) {
  .child:hover .row-step { display: block; }
}

/* Editing */
.roster .child :is(input, select) {
  height: 25px;
  min-height: 0;
  padding-block: 0;
  padding-left: 0;
  font-size: inherit;
}
.table-news { margin: 0; padding: 5px 14px; background: var(--muted); font-size: 13px; }
.table-news.danger { background: var(--over-tint); color: var(--over); }
.table-news:empty { padding: 0; }
