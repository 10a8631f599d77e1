#timeline {
  width: fit-content;
  max-width: 100%;
  margin: 6px auto;
  padding-bottom: 2px;
  overflow-x: auto;
  scrollbar-color: #8a6a48 transparent;
  scrollbar-width: thin;
}

.track { display: flex; width: max-content; padding: 2px 0; font-size: 13px; line-height: 26px }
.track:not(:has(li)) { display: none }
strong { position: sticky; left: 0; width: 54px; background: #3f2617; color: var(--straw); text-align: center }
ol { display: flex; margin: 0; padding: 0; list-style: none }
li { margin: 0; padding: 0 1px }

.move {
  display: block;
  width: 100%;
  height: 26px;
  min-height: 0;
  padding: 0;
  border: 0;
  border-radius: 9px 2px;
  background: #44602a;
  font: 700 13px/26px var(--font-sans);
  letter-spacing: 0.08em;
  text-align: center;
  white-space: nowrap;
}

.move:has(del) { background: #63321f }
button.move:hover:enabled { background: #5d8136 }
button.move[aria-current="true"]:enabled { background: var(--lime); color: var(--ink) }
del { color: var(--ember) }

@media (prefers-reduced-motion: no-preference) {
  #timeline { scroll-behavior: smooth }
}
