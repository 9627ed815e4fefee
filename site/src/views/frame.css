.frame { position: relative }

.canvas {
  display: block;
  width: 100%;
  border-radius: 8px;
  box-shadow: 0 0 0 1px #0000001a, 0 10px 30px -10px #0005;
  user-select: none;
}
