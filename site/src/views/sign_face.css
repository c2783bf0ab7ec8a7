/* A sign is sized in ems, so that whoever hangs it can scale it by its font. */
.face {
  --ground: #fff;
  --ink: #14612f;
  display: flex;
  flex-direction: column;
  align-items: center;
  justify-content: center;
  width: 10.5em;
  min-height: 8em;
  padding: 1.3em .7em;
  border-radius: .7em;
  background:
    radial-gradient(circle at 50% .85em, #8d949c .16em, transparent .22em),
    radial-gradient(circle at 50% calc(100% - .85em), #8d949c .16em, transparent .22em),
    linear-gradient(125deg, #ffffff22, transparent 45%, #00000012),
    var(--ground);
  box-shadow: inset 0 0 0 .22em var(--ground), inset 0 0 0 .42em var(--ink), 0 .15em .4em #0005;
  color: var(--ink);
  font-family: var(--font-sign);
  font-weight: 700;
  line-height: 1.12;
  text-align: center;
  text-transform: uppercase;
  print-color-adjust: exact;
}

.no-parking { --ink: #c01a22 }
.game { --ground: #4c2389; --ink: #ffd75e }
.open { --ground: #146b38; --ink: #fff }
.limit { --ink: #1b1e24 }
.meter { --ground: #1a56a8; --ink: #fff }
.closed { --ground: #ff8f1f; --ink: #17130c; border-radius: .15em; rotate: -1.5deg }
.closed .when { font-size: .85em }

.heading { margin-bottom: .2em; font-size: 1.5em; line-height: 1; text-wrap: balance }
.when { font-size: 1em }
.badges { display: flex; gap: .2em; margin: .05em 0 .3em }

.badges b {
  width: 1.35em;
  border-radius: .25em;
  background: var(--permit);
  color: #fff;
  font-size: 1.15em;
  line-height: 1.35;
}

.game .badges b { background: var(--ink); color: var(--ground) }
.small-print { display: grid; margin-top: .35em; padding-top: .3em; border-top: .12em solid; font-size: .75em }

.barred {
  width: 1.5em;
  margin-bottom: .12em;
  border-radius: 50%;
  background: linear-gradient(45deg, transparent 45%, var(--ink) 46% 54%, transparent 55%);
  box-shadow: inset 0 0 0 .13em var(--ink);
  color: #1b1e24;
  font-size: 1.5em;
  line-height: 1.5;
}
