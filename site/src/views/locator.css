.locator {
  position: absolute;
  top: 0.6rem;
  right: 0.6rem;
  height: clamp(2.4rem, 7cqw, 4rem);
  border-radius: 6px;
  background: #14112a;
  box-shadow: 0 0 0 1px #fff3;
  touch-action: none;
}

circle { fill: #57527a; }
.lit { fill: #ffd966; stroke: #ffb44d55; stroke-width: 110; }
rect { fill: #fff1; stroke: #fffc; stroke-width: 32; }
