/* Without room beside the table, the year goes under it. */
@media (max-width: 1240px) {
  .app { grid-template: auto / minmax(0, 1fr); height: auto; }
  main { height: calc(100dvh - 100px); min-height: 420px; }
  .year { width: auto; height: 720px; }
}

/* Here the bar's lines may wrap. */
@media (max-width: 900px) { .child-bar { min-height: 126px; } }

/* On a phone, the weekdays stay in view, and the other columns slide under them. */
@media (max-width: 700px) {
  .app { padding-inline: 6px; }
  .saving { flex: 1 0 45%; text-align: right; }
  .find { flex: 1 1 150px; }
  main { height: calc(100dvh - 110px); }
  .stepper { flex: 1 0 100%; justify-content: space-between; }
  .date-bar { font-size: 13px; }

  /* The rooms ahead slide sideways beside the name, and the tools have one line to themselves. */
  .child-bar { gap: 4px; min-height: 156px; padding-inline: 10px 6px; font-size: 12px; }
  .child-bar > div:has(.tools) { flex-wrap: wrap; }
  .child-bar strong { max-width: 45%; }
  .path { flex-wrap: nowrap; overflow-x: auto; white-space: nowrap; scrollbar-width: none; }
  .advice { flex: 1 1 100px; line-height: 1.25; }
  .advice svg { display: none; }
  .tools { flex-basis: 100%; gap: 0; min-width: 0; }
  .tools > button:not(.icon) { padding-inline: 5px; font-size: 12px; }
  .other-changes { margin-right: auto; }
  .weekday-choices label {
    display: flex;
    flex-direction: column;
    align-items: center;
    gap: 2px;
    padding-inline: 0;
  }

  /* The names take up the slack, so that no column is left half under the weekdays. */
  .roster { container-type: inline-size; }
  .roster thead th:first-child { width: calc(100cqw - 200px - var(--beside-name, 0px)) !important; }
  .roster .child > :nth-child(-n + 6) { scroll-margin-right: 200px; }

  .roster th.weekday { width: 40px; }
  .roster .child > :nth-child(n + 7) { background: var(--row-background); }
  .roster :is(th.weekday, .heading > td, .child > :nth-child(n + 7)) {
    position: sticky;
    right: 0;
    &:nth-last-child(2) { right: 40px; }
    &:nth-last-child(3) { right: 80px; }
    &:nth-last-child(4) { right: 120px; }
    &:nth-last-child(5) { right: 160px; }
  }
  .roster :is(thead tr, .child) > :nth-child(7) { border-left: 1px solid var(--border); }
  .figures { padding-inline: 0; font-size: 11px; }
  .roster .heading > th { overflow: visible; }
  .roster .heading > th > div { position: sticky; left: 14px; width: calc(100vw - 40px); gap: 4px; }
  .roster .heading:has(td) > th > div { width: calc(100vw - 232px); }
  .fold { min-width: 0; }
  .fold strong { overflow: hidden; text-overflow: ellipsis; }
  .heading:has(td) .about, .heading:has(.opening) .fold, .opening span { display: none; }
  .roster .heading:has(.opening) > th > div { flex-wrap: wrap; }
  .opening { width: 100%; }
  .no-rows span { display: block; width: calc(100vw - 40px); }
}

/* A wider phone also has room for Birthday, Age and Starts, whose widths are in sheet.stet. */
@media (min-width: 468px) { .roster { --beside-name: 104px; } }
@media (min-width: 534px) { .roster { --beside-name: 170px; } }
@media (min-width: 638px) { .roster { --beside-name: 274px; } }
