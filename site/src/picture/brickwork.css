rect { stroke: #3b2118; stroke-width: 2.5; }

.loose { transform-box: fill-box; transform-origin: center; }

.is-open .loose {
  opacity: 0;
  translate: calc((var(--grain) - 48) * 0.5px) 170px;
  rotate: calc((var(--grain) - 48) * 2deg);
}

@media (prefers-reduced-motion: no-preference) {
  .is-open .loose {
    transition: translate 0.7s cubic-bezier(0.5, 0, 1, 0.6), rotate 0.7s ease-in, opacity 0.7s cubic-bezier(1, 0, 1, 0);
    transition-delay: calc(var(--grain) * 9ms);
  }
}
