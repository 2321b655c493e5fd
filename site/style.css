@import "stet/look";

@palette { color: #b4481c }

main {
  position: fixed;
  inset: 0;
  overflow: hidden;
  background: linear-gradient(#4a7cc4, #f4e4de 31%, #cfd0e4);
}

canvas {
  position: absolute;
  inset: 0;
  width: 100%;
  height: 100%;
}
