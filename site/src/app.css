header {
  position: relative;
  display: grid;
  grid-template-columns: 1fr auto 1fr;
  align-items: center;
  gap: 4px 16px;
  padding: 12px 24px;
}

hgroup { display: block }
h1 { margin: 0; font: italic 700 28px/1.1 var(--font-heading); white-space: nowrap }
hgroup p { margin: 0; color: #c3dcb4; font-size: 13px }
hgroup p.replaying { color: var(--lime); font-weight: 700 }
.tools { display: flex; justify-content: end; gap: 6px }

/* The margin on the left keeps clear of the shaft that leads down to the garden. */
section { position: absolute; left: 9%; right: 9% }

@media (width < 760px) {
  header { grid-template-columns: 1fr auto; padding: 8px 12px }
  h1 { font-size: 21px }
  hgroup p { font-size: 11px }
  section { left: 32px; right: 12px }
}
