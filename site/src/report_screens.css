.editor { display: grid; grid-template-columns: 3fr 2fr; gap: 2rem; align-items: start }

@media (width < 68rem) {
  .editor { grid-template-columns: 1fr }
}
