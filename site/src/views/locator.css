/* Over a low street it shrinks, to keep clear of her place in the middle. */
.locator {
  position: absolute;
  top: min(0.6rem, 6cqh);
  right: 0.6rem;
  height: min(clamp(2.4rem, 7cqw, 4rem), 25cqh);
  border-radius: 6px;
  background: #14112a;
  box-shadow: 0 0 0 1px #fff3;
  touch-action: none;
}

circle { fill: #57527a; }
.lit { fill: #ffd966; stroke: #ffb44d55; stroke-width: 110; }
rect { fill: #fff1; stroke: #fffc; stroke-width: 32; }
