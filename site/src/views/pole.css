section.panel { gap: 0; padding: 0; overflow: hidden }
header { display: flex; flex-wrap: wrap; align-items: center; justify-content: space-between; gap: .5rem; min-height: 3.5rem; padding: .6rem 1rem }

.missing { display: flex; align-items: center; gap: .75rem; padding: .5rem 1rem; background: light-dark(#fff3c4, #4a3c08) }
.missing p { flex: 1; margin: 0; font-size: .85rem }

.scene { position: relative; display: flex; flex: 1; container-type: inline-size; min-height: 20rem; border-bottom: 1.1rem solid #3a3f47; background: var(--sky) }
.day { --sky: linear-gradient(#6fb4ee, #d9eefc); --far: #a3c2da; --near: #5f9463; --lit: #e9f4fc }
.twilight { --sky: linear-gradient(#414c8f, #c07a9c 60%, #fbc38a); --far: #8a6289; --near: #453c63; --lit: #ffe2a0 }
.night { --sky: linear-gradient(#0c1330, #2c3d72); --far: #1c2750; --near: #101733; --lit: #ffd877 }

svg { position: absolute; bottom: 0; width: 100%; height: 8.5rem }
.far { fill: var(--far) }
.near { fill: var(--near) }
.lit { fill: var(--lit) }

/* The pole is the list's background, and runs behind the middle of each sign. */
ul {
  --sign-size: clamp(.72rem, 3.3cqw, .95rem);
  --middle: calc(1.1rem + 5.25 * var(--sign-size));
  position: relative;
  display: flex;
  flex: 1;
  flex-direction: column;
  gap: .6rem;
  margin: 0;
  padding: 1.9rem .9rem 3.5rem 1.1rem;
  background: linear-gradient(90deg, #6d747d, #dde1e6 40%, #7c838c) calc(var(--middle) - .35rem) .9rem / .7rem 100% no-repeat;
  list-style: none;
}

li { display: flex; align-items: center; gap: 1rem; margin: 0 }
.mount { flex: none; border-radius: .75em; font-size: var(--sign-size); transition: box-shadow .25s }
.decides .mount { box-shadow: 0 0 0 4px #ffe14d, 0 0 26px 9px #ffe14dcc }

.note { position: relative; min-width: 0; padding: .55rem .75rem; border-radius: 10px; background: var(--panel); box-shadow: 0 2px 8px #0003 }
.note::before { content: ""; position: absolute; top: calc(50% - .45rem); right: 100%; border: .45rem solid transparent; border-right-color: var(--panel) }
.decides .note { background: var(--tone); color: var(--on-tone) }
.decides .note::before { border-right-color: var(--tone) }
h3 { margin: 0; color: inherit; font-size: .92rem }
.note p { margin: .1rem 0 0; font-size: .85rem; line-height: 1.35; text-wrap: wrap }

.flag {
  display: inline-block;
  margin-bottom: .25rem;
  padding: 0 .4rem;
  border-radius: 4px;
  background: var(--on-tone);
  color: var(--tone);
  font-size: .7rem;
  font-weight: 700;
}
