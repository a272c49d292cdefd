.grid-inputs { display: grid; grid-template-columns: repeat(3, minmax(0, 1fr)); gap: 0.75rem }
.preview { --thumbnail-height: 24rem; align-content: start; align-items: center; justify-items: center }
