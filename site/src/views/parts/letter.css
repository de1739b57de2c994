/* A letter that's crossed off is struck out in chalk. */
s {
  padding-inline: 0.1em;
  background: linear-gradient(to top left, transparent 47%, currentColor 0 53%, transparent 0);
  text-decoration: none;
}
