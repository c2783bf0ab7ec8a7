.tags { display: grid; grid-template-columns: repeat(auto-fit, minmax(6.6rem, 1fr)); gap: .4rem }

label {
  display: flex;
  align-items: center;
  gap: .4rem;
  padding: .3rem .35rem;
  border: 2px solid var(--border);
  border-radius: 9px;
  font-size: .8rem;
  font-weight: 500;
  white-space: nowrap;
}

label:hover { border-color: var(--permit) }
label:has(:checked) { border-color: var(--permit); background: var(--permit); color: #fff }

/* A hang tag, with a hole for the mirror. */
b {
  flex: none;
  width: 1.3rem;
  padding-top: .65rem;
  border-radius: 7px 7px 3px 3px;
  background: var(--permit);
  color: #fff;
  line-height: 1.15rem;
  text-align: center;
  mask: radial-gradient(circle at 50% .38rem, transparent .17rem, #000 .2rem);
}

:checked + b { background: #fff; color: var(--permit) }
