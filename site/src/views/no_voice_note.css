/* It mustn't be any brighter than the rest of the shoot's screen. */
p { color: inherit; }
