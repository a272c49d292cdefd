.focus-switch { display: flex; flex-wrap: wrap; width: min(100%, 28rem) }
.focus-switch > button { flex: auto; min-height: 2.1rem; padding-inline: 0.15rem }
@media (width < 24rem) {
  .focus-switch > button { font-size: 0.8rem }
}
@media print { .focus-switch { display: none } }
