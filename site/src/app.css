.masthead { display: flex; flex-wrap: wrap; align-items: center; gap: 0 32px; padding: 0 16px; background: var(--navy); color: #fff }
h1 { display: flex; align-items: center; gap: 10px; margin: 0; padding: 14px 0; font: 600 18px Georgia, serif; color: inherit }

.workbench { display: grid; grid-template-columns: 300px minmax(0, 1fr); align-items: start; gap: 12px; max-width: 1900px; margin: auto; padding: 12px }
aside { border: 1px solid var(--border); border-radius: 12px; background: var(--card) }
main { display: flex; flex-direction: column; gap: 12px }
.charts { display: grid; grid-template-columns: repeat(auto-fit, minmax(min(420px, 100%), 1fr)); gap: 12px }
.beside-map { display: grid; gap: 12px }
