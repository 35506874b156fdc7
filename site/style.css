@import "stet/look";

@palette { color: #2f9e8f }

.game {
  display: grid;
  grid-template-rows: minmax(0, 1fr) auto;
  height: 100dvh;
}

.stage { position: relative; overflow: hidden }

#pond {
  position: absolute;
  inset: 0;
  width: 100%;
  height: 100%;
  touch-action: none;
}
