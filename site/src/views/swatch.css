.swatch { width: 1.1rem; height: 1.1rem; border-radius: 50%; background: currentColor; }
