/* choices.css and bench.css each find room for it. */
.spare {
  display: flex;
  flex-direction: column;
  align-items: center;
  justify-content: center;
  min-width: 0;
  min-height: 0;
  font-size: 0.9em;
}

.spare svg { width: 100%; min-height: 0 }
