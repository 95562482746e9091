.shoot {
  display: flex;
  flex-direction: column;
  align-items: center;
  justify-content: center;
  gap: 2rem;
  width: 100vw;
  max-width: none;
  height: 100dvh;
  max-height: none;
  margin: 0;
  border: 0;
  border-radius: 0;
  background: black;
  box-shadow: none;
  color: #c4372a;
  text-align: center;
}

.shoot::backdrop { background: black; }

.call {
  display: grid;
  place-items: center;
  min-height: 3.3em;
  font: clamp(2.5rem, 9vmin + 1vw, 8rem) / 1.1 var(--font-heading);
}

.next { font-size: 1.6rem; font-variant-numeric: tabular-nums; }
p { color: inherit; }
button { border: 1px solid #5a1a14; outline-color: #5a1a14; background: none; color: inherit; }
