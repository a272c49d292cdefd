.square-heading { display: flex; align-items: center; gap: 0.75rem }
.square-heading > div { flex: 1 }
.square-heading h2 { margin: 0; font: 700 1.35rem/1.2 var(--font-heading) }
.square-heading p { margin: 0 }
.actions { --gap: 0.5rem }
.actions:empty { display: none }

/* On a phone the panel rises over the page. It isn't modal, so the map stays in reach. */
@media screen and (width < 56rem) {
  .square-panel {
    position: fixed;
    inset: auto 0 0;
    z-index: 50;
    max-height: 62dvh;
    overflow-y: auto;
    border-radius: 1rem 1rem 0 0;
    box-shadow: 0 -4px 24px rgb(0 0 0 / 0.2);
  }
}
