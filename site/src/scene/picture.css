svg { display: block; width: 100%; height: auto; }

.grandfather, .child { translate: 180px 370px; }
.apart .grandfather { translate: 155px 366px; }
.apart .child { translate: 284px 394px; }

@media (prefers-reduced-motion: no-preference) {
  .grandfather, .child { transition: translate 0.3s ease-out; }
}
