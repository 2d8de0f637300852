.prompt {
  display: flex;
  flex-wrap: wrap;
  align-items: center;
  gap: 10px 24px;
  min-height: 108px;
  padding: 14px 20px;
  background: #fff6d3;
  outline: none;
}

[role=status] { flex: 1 1 24rem }
h2 { margin: 0 0 4px; font-size: 1.15rem; font-weight: 700; outline: none }
p { margin: 0; font-size: .98rem; line-height: 1.4; color: var(--dark-brown) }

.choices { display: flex; flex-wrap: wrap; gap: 8px }
button { min-height: 46px; padding-inline: 16px; font-size: 1rem; font-weight: 600 }
button:not(.primary) { border: 1px solid var(--tan); background: #fff }
button:not(.primary):hover { border-color: var(--green) }

@media (max-width: 560px) {
  .prompt { min-height: 170px; align-content: start; padding: 12px 14px }
  h2 { font-size: 1.05rem }
  p { font-size: .9rem }
  .choices, button { flex-grow: 1 }
}
