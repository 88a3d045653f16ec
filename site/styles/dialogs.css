dialog h2 { font: 700 20px var(--font-heading); }

dialog.rooms { width: 720px; max-width: calc(100vw - 24px); }
dialog.rooms form { max-width: none; }
.room-fields {
  display: flex;
  flex-wrap: wrap;
  align-items: end;
  gap: 8px 10px;
  padding-left: 12px;
  border-left: 4px solid var(--room);
}
.room-fields label { width: 96px; font-size: 12px; }
.room-fields label:first-child { flex: 1 1 120px; }
.room-fields label:has([type="checkbox"]) { width: auto; margin-bottom: 6px; }
.youngest { display: flex; align-items: center; gap: 10px; }
.youngest input { width: 60px; }
.regrouped .alert { display: block; }
.regrouped p { margin: 0 0 4px; }
.regrouped ul { columns: 280px; margin: 0; padding: 0; list-style: none; }
.regrouped li { margin: 0; }

.pair { display: grid; grid-template-columns: repeat(auto-fit, minmax(150px, 1fr)); gap: 12px; }
.weekday-choices { display: flex; flex-wrap: wrap; gap: 6px; }
.weekday-choices label {
  flex: 1;
  padding: 7px 8px;
  border: 1px solid var(--border);
  border-radius: 8px;
}
.weekday-choices label:has(:checked) { border-color: var(--primary); }
.answer { min-height: 64px; }
.days-advice { --gap: 8px; min-height: 64px; }
.days-advice p { margin: 0; }
.days-advice .link { align-self: start; justify-self: start; }
