.masthead { display: flex; flex-wrap: wrap; align-items: center; gap: 0 32px; padding: 0 16px; background: var(--navy); color: #fff }
h1 { display: flex; align-items: center; gap: 10px; margin: 0; padding: 14px 0; font: 600 18px Georgia, serif; color: inherit }

main { padding: 14px }
