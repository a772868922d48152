@import "stet/look";

@palette { color: #d8262c; gray: warm }

.game {
  display: grid;
  height: 100dvh;
}

.stage {
  position: relative;
  min-height: 0;
  overflow: hidden;
}

.stage > canvas {
  position: absolute;
  inset: 0;
  width: 100%;
  height: 100%;
}
