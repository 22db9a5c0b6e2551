.tune text { opacity: 0; animation: drift 2.4s linear infinite; }
.tune text + text { animation-delay: 1.2s; }

@keyframes drift {
  20% { opacity: 0.9; }
  to { translate: 18px -90px; }
}

@media (prefers-reduced-motion: reduce) {
  .tune text { opacity: 0.9; animation: none; }
}
