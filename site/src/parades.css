header { display: flex; align-items: center; gap: 6px; margin: 0 }
h2 { flex: 1; margin: 0; font: italic 700 26px var(--font-heading) }
h3 { margin: 14px 0 6px; color: #c3dcb4; font: 11px var(--font-sans); letter-spacing: 0.09em; text-transform: uppercase }
p { margin: 0; color: var(--straw) }

/* Only the rows scroll, so New parade stays at hand. The padding leaves room for a focus ring. */
#parades { max-height: calc(100dvh - 190px); margin: 6px -6px 0; padding: 0 6px 4px; overflow-y: auto; scrollbar-color: #8a6a48 transparent; scrollbar-width: thin }
ul { margin: 0; padding: 0; list-style: none }
li { margin: 0 0 6px }

li button {
  display: grid;
  grid-template-columns: 1fr auto;
  gap: 0 12px;
  width: 100%;
  height: auto;
  padding: 8px 14px;
  text-align: left;
  white-space: normal;
}

li button[aria-current="true"] { border-color: var(--lime) }
strong { font: 700 18px/1.3 var(--font-heading); font-variant-numeric: lining-nums }
small { margin-left: 4px; color: var(--lime); font-size: 11px; letter-spacing: 0.09em; text-transform: uppercase }
.name { grid-column: 1 / 3 }
.points, .state { color: var(--straw) }
.going { color: var(--lime) }

@media (width < 380px) {
  h2 { font-size: 22px }
  .primary { padding-inline: 8px; font-size: 14px }
}
