.ribbons {
  position: absolute;
  inset: 20px auto 40px 100%;
}

.ribbon {
  position: absolute;
  width: 24px;
  border-radius: 0;
  background: linear-gradient(90deg, #0006, transparent 8px), var(--own-ink);
  clip-path: polygon(0 0, 100% 0, calc(100% - 6px) 50%, 100% 100%, 0 100%);
  filter: brightness(1.35);
  transition: width 0.3s;

  &.followed, &:hover, &:focus-visible { width: 36px }

  @starting-style { &.followed { width: 0 } }
}
