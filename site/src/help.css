h2 { font: italic 700 26px var(--font-heading); outline: none }
h3 { margin: 16px 0 0; font: italic 700 20px var(--font-heading) }
p { color: var(--cream) }
figure { display: flex; justify-content: center; gap: 3px; margin: 16px 0 8px }
.ant { flex: 0 1 40px; text-align: center }
.arrow { padding: 0 8px; line-height: 42px }

b {
  display: block;
  border-radius: 60% 12% 60% 30%;
  background: linear-gradient(#8fd04b, #5aa834);
  color: var(--ink);
  font-size: 20px;
  line-height: 42px;
}

.arrow ~ .ant b { background: linear-gradient(#eefb8f, #bce550) }
ul { padding-left: 20px }
li { margin: 6px 0 }
.keys { display: flex; flex-wrap: wrap; gap: 4px 12px; color: var(--straw) }
