.summary { display: flex; flex-wrap: wrap; align-items: baseline; justify-content: center; gap: 0 12px; text-align: center }
h2 { margin: 0; font: italic 700 24px/1.3 var(--font-heading); outline: none }
p { margin: 0; color: var(--straw); font-size: 16px; line-height: 1.35 }
footer { display: flex; flex-wrap: wrap; justify-content: center; gap: 8px }
button { height: 42px; padding: 0 16px; font-size: 15px }

@media (width < 760px) {
  p { font-size: 15px }
  footer { gap: 6px }
  button { flex: 1 1 28%; padding: 0 4px; font-size: 14px }
  button.primary { flex-basis: 55% }
}
