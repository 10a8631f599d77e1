header {
  position: relative;
  display: grid;
  grid-template-columns: 1fr auto 1fr;
  align-items: center;
  gap: 4px 16px;
  padding: 12px 24px;
}

hgroup { display: block }
h1 { margin: 0; font: italic 700 28px/1.1 var(--font-heading); white-space: nowrap }
hgroup p { margin: 0; color: #c3dcb4; font-size: 13px }
hgroup span { white-space: nowrap }
hgroup p.replaying, hgroup strong { color: var(--lime); font-weight: 700 }
.tools { display: flex; justify-content: end; gap: 6px }

/* The margin on the left keeps clear of the shaft that leads down to the garden. */
section { position: absolute; left: 9%; right: 9% }

@media (width < 1100px) {
  header { column-gap: 8px; padding-inline: 16px }
  h1 { font-size: clamp(21px, 2.7vw, 28px); white-space: normal }
  .parades { aspect-ratio: 1; padding: 0 }
  .parades span { display: none }
  .parades svg { margin: 0 }
}

/* The line under the title runs on below the tools, since a day's is long. */
@media (width < 760px) {
  header { grid-template-columns: 1fr auto; gap: 0 6px; padding: 6px 12px }
  hgroup { display: contents }
  h1 { font-size: min(21px, 5.4vw) }
  hgroup p { grid-area: 2 / 1 / 3 / 3; margin-bottom: 2px; font-size: 11px }
  .tools { gap: 4px }
  .tools > :last-child { padding-inline: 8px }
  section { left: 32px; right: 12px }
}
