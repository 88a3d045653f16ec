/* The page fills the window, and the table scrolls inside it. */
body { background: var(--desk); }

.app {
  display: grid;
  grid-template: auto minmax(0, 1fr) / minmax(0, 1fr) auto;
  gap: 10px 12px;
  height: 100dvh;
  max-width: 1640px;
  margin-inline: auto;
  padding: 10px 14px 14px;
}

.top { grid-column: 1 / -1; display: flex; flex-wrap: wrap; align-items: center; gap: 6px; }
.top h1 { display: flex; align-items: center; gap: 8px; margin: 0; font-size: 21px; }
.saving { margin: 3px auto 0 8px; font-size: 12px; }
.saving:not(.danger) { color: var(--muted-foreground); }
.top h1 svg { color: var(--primary-text); }

main {
  display: flex;
  flex-direction: column;
  overflow: hidden;
  border: 1px solid var(--border);
  border-radius: 12px;
  background: var(--paper);
}

.unreadable {
  display: flex;
  flex-flow: row wrap;
  align-items: center;
  gap: 6px 8px;
  border-radius: 0;
}
.unreadable p { flex: 1 1 320px; margin: 0; }

.find { width: 190px; }
.find > *, .find input { width: 100%; min-width: 0; }

.date-bar {
  display: flex;
  flex-wrap: wrap;
  align-items: center;
  gap: 6px 12px;
  padding: 8px 12px;
  border-bottom: 1px solid var(--border);
}
.date-bar.is-ahead { background: color-mix(in srgb, var(--primary) 9%, var(--paper)); }
.stepper {
  display: flex;
  align-items: center;
  border: 1px solid var(--input);
  border-radius: 9px;
  background: var(--paper);
}
.stepper input {
  width: 150px;
  border: 0;
  background: none;
  box-shadow: none;
  font-size: 16px;
  font-weight: 700;
}
.distance { font-weight: 600; }

.overflow { margin-left: auto; color: var(--free); }
.overflow > * { display: flex; align-items: center; gap: 6px; }
.overflow .is-over {
  padding: 5px 12px;
  border-radius: 16px;
  background: var(--over);
  color: var(--paper);
  font-weight: 600;
}

/* There's always room for planned changes, so that selecting a child doesn't move their row. */
.child-bar {
  display: flex;
  flex: none;
  flex-direction: column;
  justify-content: center;
  gap: 6px;
  min-height: 106px;
  padding: 6px 8px 6px 14px;
  border-top: 1px solid var(--border);
  outline: none;
  font-size: 13px;
}
.child-bar > div { display: flex; align-items: center; gap: 4px 10px; }
.child-bar > p { margin: 0; color: var(--muted-foreground); }
.child-bar b { color: var(--foreground); }
.child-bar strong {
  font: 700 16px var(--font-heading);
  white-space: nowrap;
  overflow: hidden;
  text-overflow: ellipsis;
}
.path {
  display: flex;
  flex: 1;
  flex-wrap: wrap;
  margin: 0;
  padding: 0;
  list-style: none;
  font-size: 12px;
  color: var(--muted-foreground);
}
.path li { margin: 0; }
.path li:not(:last-child)::after { content: "›"; margin-inline: 6px; }
/* However many changes there are, they scroll in what's left of the bar. */
.planned {
  display: flex;
  flex: 1 0 24px;
  flex-wrap: wrap;
  align-content: safe center;
  gap: 2px 6px;
  margin: 0;
  padding: 0;
  overflow-y: auto;
  list-style: none;
  font-size: 12px;
}
.planned li {
  display: flex;
  align-items: center;
  margin: 0;
  padding-left: 9px;
  border-radius: 12px;
  background: color-mix(in srgb, var(--primary) 11%, var(--paper));
}
.planned button {
  flex: none;
  height: 24px;
  min-height: 0;
  border-radius: 12px;
  outline-offset: -2px;
}
.advice { display: flex; align-items: center; gap: 6px; }
.advice.is-open { color: var(--free); }
.advice.is-over { color: var(--over); }
.tools { display: flex; align-items: center; gap: 4px; margin-left: auto; }

/* Toasts stay clear of the child bar's buttons. */
.toasts { --toasts-inset: auto 1rem 100px auto; width: min(34rem, 100vw - 2rem); }
