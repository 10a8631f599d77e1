form { display: flex; flex-flow: row wrap; gap: 8px; max-width: 840px; margin: 0 auto }

input {
  flex: 1 1 160px;
  width: 0;
  height: 52px;
  border: 1px solid #fbf1d740;
  background: #140b07b3;
  color: var(--lime);
  font: 700 26px var(--font-heading);
  letter-spacing: 0.16em;
  text-align: center;
  text-transform: uppercase;
}

input::placeholder {
  color: #b7a180;
  font: italic 400 19px var(--font-heading);
  letter-spacing: 0;
  text-transform: none;
}

.buttons { display: flex; gap: 8px }
button { height: 52px; padding: 0 18px; font-size: 16px }

p { margin: 12px 0 0; color: var(--straw); font-size: 16px; line-height: 1.35; text-align: center }
.tone-good { color: var(--lime) }
.tone-bad { color: var(--ember) }

.refused { color: var(--ember) }

@media (prefers-reduced-motion: no-preference) {
  .refused { animation: shake 0.3s }
}

@keyframes shake {
  25% { translate: -6px }
  75% { translate: 6px }
}

@media (width < 1100px) {
  input { padding: 0 4px; font-size: 22px; letter-spacing: 0.1em }
  button { padding: 0 8px; font-size: 14px }
}

/* Send stays beside the field, and the other three buttons have a row of their own. */
@media (width < 760px) {
  .buttons { flex-basis: 100%; gap: 6px }
  .buttons button { flex: 1 1 auto; height: 44px; padding: 0 4px }
  p { font-size: 15px }
}

@media (width < 400px) {
  .buttons :global(svg) { display: none }
}
