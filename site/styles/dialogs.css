dialog h2 { font: 700 20px var(--font-heading); }

dialog.rooms { width: 720px; max-width: calc(100vw - 24px); }
dialog.rooms form { max-width: none; }
.room-fields { display: flex; flex-wrap: wrap; align-items: end; gap: 8px 10px; padding-left: 12px; border-left: 4px solid var(--room); }
.room-fields label { width: 96px; font-size: 12px; }
.room-fields label:first-child { flex: 1 1 120px; }
.room-fields label:has([type="checkbox"]) { width: auto; margin-bottom: 6px; }
.youngest { display: flex; align-items: center; gap: 10px; }
.youngest input { width: 60px; }
