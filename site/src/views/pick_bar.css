.pick-bar { display: flex; flex-wrap: wrap; align-items: center; gap: 6px 8px }
.pick-bar > div { display: flex; flex: 2 1 320px; align-items: center; gap: 8px }
p { flex: 1 1 200px; min-width: 0; margin: 0; overflow: hidden; text-overflow: ellipsis; white-space: nowrap }
input { flex: 1 1 120px; width: 0; min-width: 0 }
