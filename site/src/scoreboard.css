dl { display: flex; justify-content: space-around; gap: 3vw; margin: 0; text-align: center }
dt { color: #c3dcb4; font-size: 11px; letter-spacing: 0.09em; text-transform: uppercase; white-space: nowrap }
dd { margin: 0; font: 700 26px/1.1 var(--font-heading); font-variant-numeric: lining-nums }
small { color: #c3dcb4; font-size: 14px; font-weight: 400 }
.lit { color: var(--lime) }
.low { color: var(--ember) }

/* A day has a fifth figure to fit in. */
@media (width < 1100px) {
  .five { gap: 1.6vw }
  .five dt { font-size: min(11px, 3vw); letter-spacing: 0.03em }
}

@media (width < 760px) {
  dl { grid-area: 3 / 1 / 4 / 3 }
  dd { font-size: 22px }
}
