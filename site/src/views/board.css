.board { height: 100%; overflow: auto }

.sheet {
  position: relative;
  min-width: calc(var(--name-width) + 14 * 66px);
}

.welcome { max-width: 30rem; margin: 12vh auto 0; border: 0 }
