.buttons { display: flex; gap: .35rem }
.gallery { width: min(56rem, 100vw - 1rem); max-width: none; padding-bottom: 0 }
.gallery h2 { font-size: 1.2rem }
.plates { display: grid; grid-template-columns: repeat(auto-fill, minmax(min(9.2rem, 45%), 1fr)); gap: .5rem; margin-top: .75rem }

label {
  display: flex;
  flex-direction: column;
  align-items: center;
  gap: .4rem;
  margin: 0;
  padding: .7rem .4rem .4rem;
  border: 2px solid transparent;
  border-radius: 12px;
  background: var(--paper);
  font-size: .72rem;
}

label:hover { border-color: var(--border) }
label:has(:checked) { border-color: var(--primary); background: color-mix(in srgb, var(--primary) 14%, var(--panel)) }
.title { margin-top: auto; font-size: .82rem; font-weight: 600 }
.tick { position: absolute; top: .3rem; right: .3rem; display: none; padding: .2rem; border-radius: 50%; background: var(--primary); color: var(--primary-foreground) }
:checked ~ .tick { display: grid }

footer {
  position: sticky;
  bottom: 0;
  z-index: 2;
  display: flex;
  align-items: center;
  justify-content: space-between;
  margin: 0;
  padding: .75rem 0;
  background: inherit;
}
