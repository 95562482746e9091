canvas, p { width: 100%; aspect-ratio: 4 / 3; }
p { display: grid; place-items: center; padding: 1rem; border: 1px dashed; text-align: center; }
