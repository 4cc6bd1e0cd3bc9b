.alert { display: flex; flex-wrap: wrap; align-items: center; gap: 0.25rem 0.6rem; }
.alert > span { flex: 1 1 14rem; }
.alert button { display: inline-flex; align-items: center; gap: 0.25rem; font-weight: 600; }
