#timetable { border-left: 4px solid var(--livery); scroll-margin: 10px; }
header { display: flex; justify-content: space-between; align-items: center; }
.users { color: var(--faint); }
.settings { display: grid; grid-template-columns: 1fr 1fr auto; gap: 10px; max-width: 28rem; margin-block: 8px 3px; }
label { display: grid; grid-template-rows: auto 1fr; align-items: center; gap: 3px; margin: 0; font-size: 0.82rem; }
select { width: 100%; min-width: 0; }
