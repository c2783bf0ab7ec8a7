.answer-bar {
  position: sticky;
  bottom: .5rem;
  z-index: 3;
  display: flex;
  align-items: center;
  gap: .5rem;
  width: calc(100% - 1rem);
  min-height: 3.25rem;
  margin: .5rem;
  padding: .5rem 1rem;
  border-radius: 14px;
  background: var(--tone);
  box-shadow: 0 2px 14px #0007;
  color: var(--on-tone);
  text-align: start;
}

span { flex: 1 }
b { font-size: 1.1rem }

@media print, (width >= 46rem) { .answer-bar { display: none } }
