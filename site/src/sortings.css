h2 { margin: 0; overflow-wrap: anywhere }
.counts { display: grid; grid-template-columns: repeat(auto-fill, minmax(6.5rem, 1fr)); gap: 0.75rem }
.sorter { display: block }
