.board { height: 100%; overflow: auto }

.sheet {
  position: relative;
  display: flex;
  flex-direction: column;
  min-width: calc(var(--name-width) + 14 * 66px);
  min-height: 100%;
}

.welcome { max-width: 30rem; margin: 12vh auto 0; border: 0 }
