/* The answer is drawn as one more road sign, with a line inside its edge. */
.answer {
  display: flex;
  flex-direction: column;
  gap: .5rem;
  padding: 1.5rem;
  border-radius: 16px;
  outline: none;
  background: var(--tone);
  box-shadow: inset 0 0 0 5px var(--tone), inset 0 0 0 8px var(--on-tone);
  color: var(--on-tone);
  scroll-margin: 1rem;
}

.symbol { display: grid; place-items: center; width: 2.75rem; height: 2.75rem; border-radius: 50%; background: var(--on-tone); color: var(--tone) }
.symbol :global(svg) { width: 1.7rem; height: 1.7rem; stroke-width: 3 }

h2 { margin: 0; color: inherit; font-size: clamp(1.6rem, 8vw, 2.1rem); font-weight: 800; line-height: 1.1 }
h2 small { display: block; margin-top: .15rem; color: inherit; font-size: 1.25rem; font-weight: 600 }
p { margin: 0; line-height: 1.4; text-wrap: wrap }
.why { font-size: 1.02rem }
.outlook { font-weight: 600 }
.asked { margin-top: .25rem; padding-top: .6rem; border-top: 1px solid color-mix(in srgb, var(--on-tone) 35%, transparent); font-size: .82rem }

.actions { display: flex; flex-wrap: wrap; gap: .5rem }
.actions:empty { display: none }
.actions :global(button) { background: var(--on-tone); color: var(--tone); font-weight: 600; outline-color: var(--on-tone) }
